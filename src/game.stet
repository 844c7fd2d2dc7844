// One game: who runs it.

pub type Name = Text where 1 <= it.char_count() <= 100

pub data Game { name: Name, agent: Text }
