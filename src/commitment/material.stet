// What a commitment's writer has reported, and whether an issue can count on their material.
part of commitment

// What a writer has said about one instalment.
pub type Material = ready | expected(Day)
pub Material is Json

pub fn Commitment.is_ready(self) -> Bool {
  @terms.writer is none or @material.get(@next_instalment()) is some(:ready)
}

// Whether the material is in hand, or could still come in time for the issue.
pub spec fn Commitment.can_supply(self, instalment: Int, issue: Issue, today: Date) -> Bool {
  report = @material.get(instalment)
  soonest = if report is some(:expected(day)) and day > today { day } else { today }
  @terms.writer is none
    or report is some(:ready)
    or epoch_day(soonest) + @terms.lead_days <= epoch_day(issue.date)
}

// A plan counts on material that isn't ready yet, for as long as it could still meet its deadline.
pub fn Commitment.expects_material_for(self, issue: Issue, today: Date) -> Bool {
  claim result == @can_supply(@next_instalment(), issue, today)

  if @is_ready() { return true }
  deadline = @terms.deadline_for(issue)
  if @material.get(@next_instalment()) is some(:expected(day)) and day > deadline { return false }
  today <= deadline
}

pub fn Commitment.differs_only_in_material(self, other: Commitment) -> Bool {
  self == Commitment { ..other, material: @material }
}
