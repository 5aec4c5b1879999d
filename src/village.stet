// A village on the river.
import ./name { Name }

pub type Households = Int where 1 <= it <= 9_999, "Enter from 1 to 9,999 households."

pub data Village { name: Name, households: Households }
