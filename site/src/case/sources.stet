// Where an answer comes from, as anyone who hears it can tell. `nothing` is "I don't know".
pub type Source = memory | notes | hearsay | guess | nothing

pub fn Source.is_firsthand(self) -> Bool { self is :memory | :notes }
