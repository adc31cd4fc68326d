// Puts bodies and rules into plain English.
import ./body { Body, Limb }
import ./rules { Change, Need, Role, Rule }

table adjective(limb: Limb) -> Str {
  :horn => "horned"
  :hoof => "hoofed"
  :tail => "tailed"
  :wing => "winged"
}

pub fn body_name(body: Body) -> Text {
  limbs = Limb.all.filter(limb => body.has(limb))
  if limbs.is_empty() { "plain" } else { limbs.map(adjective).join(", ") }
}

pub fn rule_sentence(rule: Rule) -> Text {
  "When {who(rule.first)} meets {who(rule.second)}, {what_happens(rule)}."
}

fn who(role: Role) -> Text {
  needs = limbs_needed(role, :present).map(limb => "a {limb.name}")
    + limbs_needed(role, :absent).map(limb => "no {limb.name}")
  if needs.is_empty() { "anyone" } else { "one with {listed(needs)}" }
}

fn what_happens(rule: Rule) -> Text {
  (first, second) = (changes(rule.first, "grows", "sheds"), changes(rule.second, "grows", "sheds"))
  if first.is_empty() and second.is_empty() { return "nothing changes" }
  if first == second { return "both {changes(rule.first, "grow", "shed")}" }
  if first.is_empty() { return "the second {second}" }
  if second.is_empty() { return "the first {first}" }
  "the first {first}, and the second {second}"
}

fn changes(role: Role, grow: Str, shed: Str) -> Text {
  parts = [change_phrase(role, :grow, "{grow} a"), change_phrase(role, :shed, "{shed} the")]
  parts.filter_map(part => part).join(" and ")
}

fn change_phrase(role: Role, change: Change, verb: Str) -> Text? {
  names = Limb.all.filter(limb => role.clause(limb).change == change).map(limb => "{limb.name}")
  if names.is_empty() { none } else { "{verb} {listed(names)}" }
}

fn limbs_needed(role: Role, need: Need) -> List<Limb> {
  Limb.all.filter(limb => role.clause(limb).need == need)
}

fn listed(items: [Text]) -> Text {
  if items.size <= 2 { return items.join(" and ") }
  "{items[..items.size - 1].join(", ")} and {items[items.size - 1]}"
}
