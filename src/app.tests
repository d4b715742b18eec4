// Lets other modules' tests move a night on or set one up, which they otherwise could only by keys.
pub fn edit_game(edit app: App, change: fn(edit Game)) { change(edit app.game) }
