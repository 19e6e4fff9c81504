// Why the relay ends a connection. Code that finds that it has to fails with one of these.
pub type Goodbye =
  | quit
  | replaced  // Another connection has taken its place.
  | shutdown
  | full
  | silent
  | too_long
  | too_slow

pub fn Goodbye.protocol_line(self) -> Text { "BYE {@name}" }
