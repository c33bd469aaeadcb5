// For proofs that two calls get the same reply.

// A refusal can give something away too, so it's compared like any other answer.
pub type Reply<T, E> = answered(T) | refused(E)

pub fn reply_to<T, E>(ask: fn() -> T fails E) -> Reply<T, E> {
  :answered(ask() catch refusal { return :refused(refusal) })
}
