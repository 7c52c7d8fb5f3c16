// The state of the form, and what the officer can do to it. It knows nothing about the screen.

pub data App { selected: Size = 0 }
