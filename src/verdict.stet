// Decides what the evidence says about two records, one from each file, that have the same place in
// the family. NOTES.md has these rules in words.
import ./dates { Agreement }
import ./names { Likeness }

pub data Evidence {
  given_name: Likeness,
  birth: Agreement = :unknown,
  death: Agreement = :unknown,

  // Relatives who are joined, or who look alike. A full sibling stands in for a parent.
  shares_a_parent: Bool = false,
  shares_both_parents: Bool = false,
  shares_a_half_sibling: Bool = false,  // But no parent, so they may be stepbrothers.
  shares_a_partner: Bool = false,
  shares_a_child: Bool = false,

  sexes_differ: Bool = false,
  died_too_early: Bool = false,        // One's death doesn't fit what's known of the other's life.
  name_may_have_passed: Bool = false,  // From one who died as a child to one who came later.
  surnames_differ: Bool = false,
  marriages_differ: Bool = false,  // They may be one person's first partner and second.
  parents_differ: Bool = false,
  roles_differ: Bool = false,       // As a birth mother's does from an adoptive mother's.
  is_disputed_child: Bool = false,  // The roles that differ are their own, as a son and a stepson.
}

pub table Doubt | reason: Str {
  sex           | "The files give different sexes."
  early_death   | "One seems to have died too early to be the other. A name can pass to a later child."
  given_name    | "They have the same place in the family, but their given names don't agree."
  birth         | "Their dates of birth are years apart."
  death         | "Their dates of death are years apart."
  parents       | "The files give them different parents."
  surname       | "Their surnames differ."
  marriage      | "They may be from two different marriages."
  role          | "The files differ on an adoption, a stepchild or a foster child."
  namesake      | "More than one person could fit."
  suffix        | "Their names have different suffixes, as a father's and a son's do."
  ancestor      | "If they were, someone would be their own ancestor, so a link may be wrong."
  place         | "They look alike, but the files put them in different places in the family."
}

pub type Verdict = same | unsure(Doubt) | different

pub fn judge(evidence: Evidence) -> Verdict {
  claim if result is :same { evidence.ties() >= 1 }

  // Neither a brother and his sister nor a baby and the child who was named for it become one.
  claim if result is :same {
    not evidence.sexes_differ and not evidence.died_too_early and not evidence.name_may_have_passed
  }

  // A half-sibling is never what makes up for different surnames, parents or years of birth.
  claim if result is :same and evidence.birth is not :same_day and not evidence.shares_a_parent {
    (evidence.shares_a_partner and evidence.shares_a_child)
      or not (evidence.surnames_differ or evidence.parents_differ or evidence.birth is :far)
  }

  if not is_worth_asking(evidence) { return :different }
  if doubt(evidence) is some(reason) { :unsure(reason) } else { :same }
}

// Returns false if the two need the family's answer, however many of their relatives are joined.
pub fn may_become_same(evidence: Evidence) -> Bool {
  claim if judge(evidence) is :same { result }

  evidence.given_name is :same | :nickname | :similar or evidence.birth is :same_day
}

// Counts the sides of the family on which the two have someone in common.
fn Evidence.ties(self) -> Int {
  points(@shares_a_parent_or_sibling(), 1)
    + points(@shares_a_partner, 1)
    + points(@shares_a_child, 1)
}

fn Evidence.shares_a_parent_or_sibling(self) -> Bool { @shares_a_parent or @shares_a_half_sibling }

// A half-sibling shows where two records belong, but isn't enough to outweigh a clash.
fn Evidence.is_confirmed(self) -> Bool {
  points(@shares_a_parent, 1) + points(@shares_a_partner, 1) + points(@shares_a_child, 1) >= 2
}

fn points(is_earned: Bool, amount: i8) -> Int {
  if is_earned { amount } else { 0 }
}

fn is_worth_asking(evidence: Evidence) -> Bool {
  if evidence.given_name.is_positive() { return true }
  if evidence.sexes_differ or evidence.birth is :far { return false }

  // No list has every nickname, and a child who's missed here would be counted twice.
  evidence.shares_a_parent_or_sibling()
    or evidence.given_name is not :different
    or evidence.birth.is_positive()
    or evidence.ties() >= 2
}

fn doubt(evidence: Evidence) -> Doubt? {
  is_confirmed = evidence.is_confirmed()
  same_day = evidence.birth is :same_day
  births_agree = evidence.birth.is_positive()
  given_name_fits = match evidence.given_name {
    :same | :nickname => true
    :similar => same_day or (is_confirmed and births_agree)

    // A birthday alone could be a twin's.
    :unknown | :different => same_day and is_confirmed
  }

  // A child may have taken a new surname, but two wives with different ones are seldom one woman.
  surname_fits = not evidence.surnames_differ
    or same_day
    or is_confirmed
    or (evidence.shares_a_parent and births_agree)

  if evidence.ties() == 0 { return :place }
  if evidence.sexes_differ { return :sex }
  if evidence.died_too_early or evidence.name_may_have_passed { return :early_death }
  if not given_name_fits { return :given_name }
  if evidence.birth is :far and not is_confirmed { return :birth }
  if evidence.death is :far and not (same_day or is_confirmed) { return :death }
  if evidence.parents_differ and not (same_day or (births_agree and is_confirmed)) {
    return :parents
  }

  if not surname_fits { return :surname }
  if evidence.roles_differ and not births_agree { return :role }
  if evidence.is_disputed_child and not (same_day or is_confirmed) { return :role }
  if evidence.marriages_differ and not (same_day or is_confirmed) { return :marriage }
  none
}

// When someone could be either of two people, the better fit has to weigh this much more.
pub const winning_margin = 2

pub fn weight(evidence: Evidence) -> Int {
  name_weight(evidence.given_name)
    + date_weight(evidence.birth)
    + date_weight(evidence.death)
    + 2 * evidence.ties()
    + points(evidence.shares_both_parents, 2)
    - points(evidence.parents_differ, 2)
    - points(evidence.surnames_differ, 2)
    - points(evidence.roles_differ, 3)
    - points(evidence.sexes_differ or evidence.died_too_early, 4)
}

// A nickname is within the winning margin of the name itself, since either of two Johns may be
// Jack.
table name_weight(likeness: Likeness) -> Int {
  :same      => 4
  :nickname  => 3
  :similar   => 2
  :unknown   => 1
  :different => 0
}

table date_weight(agreement: Agreement) -> Int {
  :same_day => 4
  :overlap  => 2
  :unknown  => 0
  :near     => -1
  :far      => -4
}
