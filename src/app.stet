// The state of the interface. This module knows nothing about the screen.

pub data App { text: List<Char> = [] }

pub fn App.new() -> App { App {} }
