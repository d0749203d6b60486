// Names are printed and drawn as they were given, so they can't hold line breaks or escape codes.
pub type Name = Text
  where not it.is_blank(), "can't be blank",
    it.chars.all(c => not c.is_unsafe_to_print()), "can't have control characters"
