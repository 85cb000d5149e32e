// What the page says about a count. No case stands for "safe", because no count can show that.

pub const min_limit = 1
pub const max_limit = 100_000

// The reporter is warned when this many people fit, or fewer.
pub type Limit = Int where min_limit <= it <= max_limit

pub table Verdict | is_warning: Bool | title: Str                           | advice: Str {
  no_head_counts  | true             | "No head counts yet"                 | "Enter the kinds of staff at the workplace, so that there’s a crowd to count."
  nobody_fits     | true             | "Nobody is known to fit"             | "A detail may be about someone else, or your head counts may have a gap. Treat this as a crowd of one."
  singled_out     | true             | "This points to one person"          | "Anyone who knows the workplace could name your source."
  too_few         | true             | "Too few people fit"                 | "An employer could question every one of them."
  no_details      | false            | "Nothing counted yet"                | "Link the passages about this source. The page looks in them for pronouns, and for the kinds of staff in your head counts."
  above_limit     | false            | "Above your limit, on these details" | "This is only a count. What your source knew, how they talk and who saw you meet can still give them away."
}

claim every verdict: Verdict {
  not verdict.title.lower_ascii().contains("safe")
    and not verdict.advice.lower_ascii().contains("safe")
}

pub fn judge(count: Int, staff: Int, limit: Limit, has_details: Bool = true) -> Verdict {
  claim result.is_warning == (count <= limit or staff == 0)

  // Whatever limit she chooses, a description of one person or of nobody is a warning.
  claim if count <= 1 { result.is_warning }

  if staff == 0 { return :no_head_counts }
  if count == 0 { return :nobody_fits }
  if count == 1 { return :singled_out }
  if count <= limit { return :too_few }
  if has_details { :above_limit } else { :no_details }
}

expect judge(0, 0, 5) == :no_head_counts
expect judge(0, 40, 5) == :nobody_fits
expect judge(1, 40, 1) == :singled_out
expect judge(5, 40, 5) == :too_few
expect judge(6, 40, 5) == :above_limit
expect judge(40, 40, 5, has_details: false) == :no_details
expect judge(4, 4, 5, has_details: false) == :too_few
