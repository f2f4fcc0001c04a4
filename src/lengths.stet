// How long the clinic allows for each stage of a return.
import json { Json }

pub type Minutes = Int where 5 <= it <= 240, "Enter whole minutes, from 5 to 240."

pub data Lengths { preparing: Minutes, reviewing: Minutes }

pub Lengths is Json
