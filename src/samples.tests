// Helpers that several modules' tests share.
import ./convention { Convention }
import ./excellon
import ./layout { Layout }

pub fn named(name: Str) -> Convention { Convention.read(name) else panic("that's a convention") }

pub fn layout_of(text: Str, name: Str) -> Layout { layout.place(excellon.read(text), named(name)) }
