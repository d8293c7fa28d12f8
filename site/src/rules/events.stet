// What can happen on the table. A claim is judged against a list of these, and nothing else.
import json { Json }

pub type Ball = white | red | blue | green
Ball is Json

pub type Event = collision(Ball, Ball) | cushion(Ball) | pocketing(Ball)
