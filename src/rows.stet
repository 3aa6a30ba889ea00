// The rows that the server saves. A form shows the message that follows each `where`.

pub type Name = Text
  where not it.is_blank() and it.char_count() <= 60, "Enter a name of up to 60 characters."

pub type Note = Text where it.char_count() <= 200, "Keep this to 200 characters."

pub data Puppet { name: Name, note: Note }

// A million frames is over eleven hours of film, so the limit only stops a slip of the finger.
pub type Frames = Int where 1 <= it <= 1_000_000, "Enter a number of frames from 1 to 1,000,000."
