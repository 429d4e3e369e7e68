// A number's limits are written once, on its type, and this reads them for messages and sliders.
import fields { Fields }

pub data Limits { least: Int, most: Int }

// This is worked out when the page is built, which stops if T's `where` isn't a plain range.
pub const limits_of<T: Fields>: Limits = {
  :checked(:int, some(rule)) = fields.shape<T>() else panic("the type has one `where`")
  (some(least), some(most)) =
    (rule.range?.low, rule.range?.high) else panic("the type has both limits")
  Limits { least, most }
}
