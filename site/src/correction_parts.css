.versions { display: grid; gap: .15rem; max-width: 22rem; padding-block: .25rem; overflow-wrap: anywhere }
.hours { --gap: .15rem .5rem }
.correction p { margin: 0 }
