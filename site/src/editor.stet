// The list of rules, each as a picture and as a sentence.
import icons { Icon }
import ./body { Body, Limb }
import ./portraits { Portrait }
import ./rules { Clause, Role, Rule }
import ./wording

pub view Editor(rules: [Rule]) {
  <section class="panel editor" aria-label="The etiquette">
    <header><h2>"The etiquette"</h2></header>
    for at, rule in rules key at {
      <div class="rule">
        <p class="sentence">{wording.rule_sentence(rule)}</p>
        <RoleRow role={rule.first}/>
        <RoleRow role={rule.second}/>
      </div>
    }
  </section>
}

view RoleRow(role: Role) {
  before = role.barest_fit()

  <div class="role">
    <Portrait body={before} unknown={Limb.all.filter(limb => role.clause(limb).need == :either)}/>
    <Icon name={icons.arrow_right}/>
    <Portrait
      body={role.reshape(before)}
      unknown={Limb.all.filter(limb => role.clause(limb) == Clause {})}
    />
  </div>
}
