// What a coordinator says about a form. A field shows the message that follows its `where`.

pub type Title = Text
  where not it.is_blank() and it.char_count() <= 120, "Enter a title of up to 120 characters."

pub type Minutes = Int where 1 <= it <= 240, "Enter a number of minutes from 1 to 240."

// `target_minutes` is the longest that a household should have to sit for.
pub data Details { title: Title, target_minutes: Minutes = 20 }
