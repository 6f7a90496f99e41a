// What a message is doing. The app supplies the words for each tone.
//
// A heated tone is part of a squabble. A hostile one is also what a moderator is there to stop,
// which a complaint about the moderator isn't.
pub table Tone | is_heated: Bool | is_hostile: Bool | is_always_reply: Bool {
  chatter      | false           | false            | false
  cheer        | false           | false            | false
  catchphrase  | false           | false            | false
  question     | false           | false            | false
  answer       | false           | false            | true
  thanks       | false           | false            | true
  jab          | true            | true             | false
  retort       | true            | true             | true
  calming      | false           | false            | true
  complaint    | true            | false            | false
}
