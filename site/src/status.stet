// The message in the bar.
import ./session
import ./words

pub var message: Text = words.welcome(session.arrival)

pub fn say(sentences: Str) { @message = sentences }

pub fn add(sentences: Str) {
  if sentences != "" { @message += " {sentences}" }
}

pub fn put_first(sentences: Str) { @message = "{sentences} {@message}" }
