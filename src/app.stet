// What the designer is working on. This module knows nothing about the screen or the disk.
import ./deck { Deck }

pub type App { pub readonly deck: Frozen<Deck> }

pub fn App.new(take deck: Deck) -> App { App { deck: Frozen.of(deck) } }
