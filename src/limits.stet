// The limits and allowances that the user enters. They start at values that are usual in the US.
import ./spacing { Reach }

pub type Inches = Int where 0 <= it <= 1200, "must be from 0 to 100 feet"

pub data Limits { reach: Reach = 72, shortest_wall: Inches = 24 }
