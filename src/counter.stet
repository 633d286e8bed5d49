// Counts that have no limit of their own.

// This is the only place where the server may panic. At ten million phrases a second, one
// connection's ids would last for over two hundred years.
pub fn add(count: Size, more: Size) -> Size {
  claim result == count + more

  Size.of(count + more) else panic("a count has passed 2^56")
}
