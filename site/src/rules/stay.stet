pub const show_minutes = 36

pub type Minute = Int where 0 <= it <= show_minutes

// A horse's time in the ring. It's gone at `leaves`, so another may enter in that same minute.
pub data Stay { enters: Minute, leaves: Minute } where enters < leaves

pub fn Stay.minutes(self) -> Int { @leaves - @enters }

pub fn Stay.includes(self, minute: Int) -> Bool { @enters <= minute < @leaves }

pub fn Stay.meets(self, other: Stay) -> Bool {
  claim result == any minute in 0..show_minutes { @includes(minute) and other.includes(minute) }

  @enters < other.leaves and other.enters < @leaves
}

expect Stay { enters: 2, leaves: 5 }.meets(Stay { enters: 4, leaves: 9 })
expect not Stay { enters: 2, leaves: 5 }.meets(Stay { enters: 5, leaves: 9 })
