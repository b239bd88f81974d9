A ball bounces.
It bounces again.
