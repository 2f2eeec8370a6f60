// What a pass can ask for. `phrase` follows "for", as in "Ann passed it to Bo for a draft".
pub table Ask | label: Str  | phrase: Str {
  draft       | "Draft"     | "a draft"
  answer      | "Answer"    | "an answer"
  review      | "Review"    | "a review"
  signature   | "Signature" | "a signature"
  next_step   | "Next step" | "the next step"
}
