// What can happen on the table. A claim is judged against a list of these, and nothing else.
import json { Json }

pub type Ball = white | red | blue | green
Ball is Json

pub fn Ball.initial(self) -> Text { @name.first_bytes(1).upper_ascii() }

pub type Event = collision(striker: Ball, struck: Ball) | cushion(Ball) | pocketing(Ball)

pub fn Event.involves(self, ball: Ball) -> Bool {
  match self {
    :collision(striker, struck) => ball == striker or ball == struck
    :cushion(only) | :pocketing(only) => ball == only
  }
}
