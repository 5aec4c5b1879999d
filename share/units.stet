// How fuel is measured, by the server and by the page.

pub type Liters = Int where 0 <= it <= 9_999, "Enter whole liters, from 0 to 9,999."
