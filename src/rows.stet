// The rows that the server saves. A form shows the message that follows each `where`.
import ./shot_log { ShotLog }

pub type Name = Text
  where not it.is_blank() and it.char_count() <= 60, "Enter a name of up to 60 characters."

pub type ShotCode = Text
  where not it.is_blank() and it.char_count() <= 16,
    "Enter a number or code of up to 16 characters."

pub type Note = Text where it.char_count() <= 200, "Keep this to 200 characters."

// A million frames is over eleven hours of film, so the limit only stops a slip of the finger.
pub type Frames = Int where 1 <= it <= 1_000_000, "Enter a number of frames from 1 to 1,000,000."

pub type EarlierWear = Int
  where 0 <= it <= 1_000_000, "Enter a number of frames from 0 to 1,000,000."

// The percentage by which a shot may overrun its planned frames, for planning visits.
pub type Margin = Int where 0 <= it <= 100, "Enter a whole percentage from 0 to 100."

pub data Puppet { name: Name, note: Note }

// `earlier_wear` is what the part had been through before the log began.
pub data Part { puppet_id: Text, name: Name, allowance: Frames, earlier_wear: EarlierWear }

pub data Repair { mender_id: Text, recorded_at: Moment, note: Note }

// What the producer says about a shot. `cast` has the ids of its puppets.
pub data ShotPlan { code: ShotCode, title: Note, cast: List<Text>, frames: Frames }

pub data Start { animator_id: Text, at: Moment }
pub type Stage = coming | on_set(Start) | finished(ShotLog)

// A shot keeps its `position` in the running order when it's started, in case it comes back.
pub data Shot { plan: ShotPlan, position: Int, stage: Stage = :coming }

pub fn Shot.log(self) -> ShotLog? {
  // The rules and the mutations both call this, so only this claim would notice a slip in it.
  claim if @stage is :finished(saved) { result == saved } else { result is none }

  :finished(log) = @stage else return none
  log
}
