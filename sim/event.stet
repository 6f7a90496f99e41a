// Things that happen on the stream.

// The columns say how far an event at full strength moves a viewer who's prone to that feeling.
pub table EventKind | thrill: F64 | friction: F64 {
  highlight         | 0.9         | 0.0
  blunder           | 0.3         | 0.25
  mystery           | 0.4         | 0.0
  controversy       | 0.2         | 0.6
}

pub data Event {
  kind: EventKind,
  // What viewers call it, in place of {topic}.
  topic: Text,
  // From 0, which nobody notices, to 1.
  strength: F64,
  // Something that the streamer said, which viewers may take up.
  catchphrase: Text? = none,
}

pub fn Event.is_noticed(self) -> Bool { @strength > 0.0 }
