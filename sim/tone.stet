// What a message is doing. The app supplies the words for each tone.
//
// A heated tone is part of a squabble. A hostile one is also what a moderator is there to stop,
// which a complaint about the moderator isn't.
pub table Tone | is_heated: Bool | is_hostile: Bool {
  chatter      | false           | false
  cheer        | false           | false
  catchphrase  | false           | false
  question     | false           | false
  answer       | false           | false
  thanks       | false           | false
  jab          | true            | true
  retort       | true            | true
  calming      | false           | false
  complaint    | true            | false
}
