// The pegboards that the recipes are made on.
import ./pegboard { Pegboard }

pub const left_peg = Pegboard.from_picture([
  "...........",
  "...........",
  "....o......",
  "...........",
  "...........",
])

pub const right_peg = Pegboard.from_picture([
  "...........",
  "...........",
  "......o....",
  "...........",
  "...........",
])

pub const two_pegs = Pegboard.from_picture([
  "...........",
  "..o.....o..",
  "...........",
  "...........",
  "...........",
])

pub const three_pegs = Pegboard.from_picture([
  "...........",
  ".....o.....",
  "...........",
  "....o.o....",
  "...........",
])

pub const pyramid = Pegboard.from_picture([
  ".....o.....",
  "....o.o....",
  "...o.o.o...",
  "..o.o.o.o..",
  "...........",
])

pub const stairs = Pegboard.from_picture([
  ".o.........",
  "..o........",
  "...o.......",
  "....o......",
  ".....o.....",
])

pub const funnel = Pegboard.from_picture([
  "o.........o",
  ".o.......o.",
  "..o.....o..",
  "...o...o...",
  "....o.o....",
])

pub const roof = Pegboard.from_picture([
  ".....o.....",
  "....o.o....",
  "...o...o...",
  "..o.....o..",
  ".o.......o.",
])

pub const twin_peaks = Pegboard.from_picture([
  "..o.....o..",
  ".o.o...o.o.",
  "o.o.o.o.o.o",
  "...........",
  "...........",
])

pub const sieve = Pegboard.from_picture([
  "o.o.o.o.o.o",
  ".o.o.o.o.o.",
  "o.o.o.o.o.o",
  ".o.o.o.o.o.",
  "o.o.o.o.o.o",
])

pub const comb = Pegboard.from_picture([
  "...........",
  "o.o.o.o.o.o",
  "...........",
  ".o.o.o.o.o.",
  "...........",
])

pub const smile = Pegboard.from_picture([
  "...o...o...",
  "...........",
  ".o...o...o.",
  "..o.....o..",
  "....o.o....",
])

pub const diamond = Pegboard.from_picture([
  ".....o.....",
  "....o.o....",
  "...o...o...",
  "....o.o....",
  ".....o.....",
])

pub const cross = Pegboard.from_picture([
  "...o...o...",
  "....o.o....",
  ".....o.....",
  "....o.o....",
  "...o...o...",
])

pub const hourglass = Pegboard.from_picture([
  "o.o.o.o.o.o",
  ".o.o...o.o.",
  "....o.o....",
  "...o.o.o...",
  "..o.o.o.o..",
])

pub const heart = Pegboard.from_picture([
  "..o.....o..",
  ".o.o...o.o.",
  ".o...o...o.",
  "..o.....o..",
  "....o.o....",
])
