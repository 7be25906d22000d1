// How long ago a tester says that they changed build. None at all is now.

pub table Unit | hours: Int {
  hour         | 1
  day          | 24
}

pub type Count = Int where 0 <= it, "Enter a whole number, from 0 up."

pub data Ago { count: Count, unit: Unit }
