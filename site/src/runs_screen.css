.choosing { align-items: end; justify-content: space-between }
.next-run { margin-top: 2rem }
