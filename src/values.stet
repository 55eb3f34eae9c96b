// Measured values, and which of them a measurement type accepts.
import json { Json }
import ./names { Remark }

// A number is kept as it was written, since 1.50 says more to a scientist than 1.5 does.
pub type Figure = json.Number
  where it.source.size <= 64 and it.float() is not none,
    "must be a finite number of at most 64 characters"

pub type Value = number(Figure) | text(Remark)
pub Value is Json { tag = :untagged }

pub type Label = Text where 1 <= it.size <= 200

pub type Accepted = number(Numbers) | choice(Choices) | text
pub Accepted is Json { tag = :member("kind") }

// Both limits are inclusive.
pub data Numbers { unit: Label, min: Figure? = none, max: Figure? = none }
  where are_in_order(min, max), "must not have a min that's above its max"

pub data Choices { choices: List<Label> } where not choices.is_empty(), "must have a choice"

fn are_in_order(low: Figure?, high: Figure?) -> Bool {
  (some(a), some(b)) = (low, high) else return true
  a.compare(b) is some(order) and order <= 0
}

pub fn Accepted.includes(self, value: Value) -> Bool {
  match (self, value) {
    (:number(range), :number(n)) => are_in_order(range.min, n) and are_in_order(n, range.max)
    (:choice(listed), :text(word)) => listed.choices.any(choice => choice == word)
    (:text, :text(_)) => true
    (:number(_), :text(_)) | (:choice(_) | :text, :number(_)) => false
  }
}
