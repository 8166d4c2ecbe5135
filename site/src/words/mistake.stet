// A row in either of the debrief's tables. setbacks.stet makes one table's, and lapses.stet the
// other's.
import fields
import ../case/rules { Rule }

// The `lesson` is why it failed, or what should have been done. Only a lapse is named by its
// `kind`.
pub data Mistake { line_number: Int, kind: Text? = none, said: Text, lesson: Text, rule: Rule }
pub Mistake is fields.Fields
