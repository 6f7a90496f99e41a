// How an audience behaves when it's left alone.

import /sim/fixtures { lurker, talker }
import ./session { Session }

test "an empty chat ticks along in silence" {
  var session = Session.new(1)
  expect session.run(5).is_empty() and session.now == 5
}

test "talkers chat about the stream, and lurkers don't" {
  var session = Session.new(1)
  session.join(5, talker)
  session.join(5, lurker)
  messages = session.run(200)
  expect messages.size >= 5
  expect messages.all(message => message.author < 5 and message.text == "chatter on the stream")
}

test "a hundred times the audience is about ten times the chat" {
  var small = Session.mixed(1, 30), large = Session.mixed(1, 3000)
  few = small.run(100).size
  expect 5 * few < large.run(100).size < 20 * few
}
