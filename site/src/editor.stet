// The list of rules, each as a sentence and as limbs to press.
import icons { Icon }
import extra/sortable { Sortable }
import ./body { Limb }
import ./icon_button { IconButton }
import ./papers { Article }
import ./portraits { LimbIcon, Portrait }
import ./rules { Change, Clause, Need, Role, Rule, can_apply }
import ./square
import ./wording
import ./workbench

pub view Editor() {
  <section class="panel editor" aria-label="The etiquette" tabindex="-1">
    <header>
      <h2>"The etiquette"</h2>
      <IconButton label="Undo" disabled={not workbench.can_undo} on.click={workbench.undo_edit()}>
        <Icon name={icons.undo_2}/>
      </IconButton>
      <IconButton label="Redo" disabled={not workbench.can_redo} on.click={workbench.redo_edit()}>
        <Icon name={icons.redo_2}/>
      </IconButton>
    </header>
    <p class="note">
      if workbench.articles.is_empty() {
        "There are no rules yet, so the creatures just bow and move on."
      } else {
        "Press a limb to change it. Each meeting uses the first rule that fits the pair, either way round."
      }
    </p>
    <Sortable
      key={workbench.motion}
      items={workbench.articles}
      id={article => article.id}
      name={article => wording.rule_sentence(article.rule)}
      label="Rules"
      by_handle_only
      on.move={workbench.move_rule(value)}
    >
      view row(article) { <RuleCard article={article}/> }
    </Sortable>
    <button class="add-rule" on.click={workbench.add_rule()}>
      <Icon name={icons.plus}/>"Add a rule"
    </button>
    // This is below the rules, so that they stay under the pointer when an edit makes it appear.
    if workbench.can_restore {
      <button class="restore" on.click={workbench.restore_kept_rules()}>
        <Icon name={icons.stamp}/>"Restore my passing rules"
      </button>
    }
  </section>
}

view RuleCard(article: Article) {
  at = workbench.articles.find_where(other => other.id == article.id) else return
  (id, rule) = (article.id, article.rule)

  <div class="rule">
    <div class="rule-heading">
      <h3>"Rule {at + 1}"</h3>
      <span class="note uses">
        "used {(square.sitting.rule_uses.get(at) else 0).with_noun("time", "times")}"
      </span>
      <IconButton label="Delete rule {at + 1}" on.click={workbench.remove_rule(id)}>
        <Icon name={icons.x}/>
      </IconButton>
    </div>
    <div class="role captions" aria-hidden="true">
      <span>"arrives with"</span><span>"grows or sheds"</span>
    </div>
    <RoleRow
      name="Rule {at + 1}, first"
      role={rule.first}
      on.change={workbench.set_rule(id, Rule { ..rule, first: value })}
    />
    <RoleRow
      name="Rule {at + 1}, second"
      role={rule.second}
      on.change={workbench.set_rule(id, Rule { ..rule, second: value })}
    />
    // This is below the limbs, so that they stay under the pointer as it gets longer.
    <p class="sentence">{wording.rule_sentence(rule)}</p>
    if not can_apply(workbench.etiquette, at) {
      <p class="unreachable">
        "This rule never applies, since the rules above take all its meetings."
      </p>
    }
  </div>
}

view RoleRow(name: Str, role: Role, on.change: Role) {
  fn set(limb: Limb, clause: Clause) {
    var changed = role
    changed.set(limb, clause)
    on.change(changed)
  }

  before = role.barest_fit()

  <div class="role">
    <Portrait body={before} unknown={Limb.all.filter(limb => role.clause(limb).need == :either)}/>
    for limb in Limb.all {
      clause = role.clause(limb)
      (words, need) = need_switch(clause.need)
      <LimbButton
        owner={name}
        limb={limb}
        state={clause.need.name}
        words={words}
        on.click={set(limb, Clause { ..clause, need })}
      />
    }
    <Icon name={icons.arrow_right}/>
    for limb in Limb.all {
      clause = role.clause(limb)
      (words, change) = change_switch(clause.change)
      <LimbButton
        owner={name}
        limb={limb}
        state={clause.change.name}
        words={words}
        on.click={set(limb, Clause { ..clause, change })}
      />
    }
    <Portrait
      body={role.reshape(before)}
      unknown={Limb.all.filter(limb => role.clause(limb) == Clause {})}
    />
  </div>
}

view LimbButton(owner: Str, limb: Limb, state: Str, words: Str, on.click) {
  <button
    class="plain limb"
    data-state={state}
    aria-label="{owner}: {words} {limb.name}"
    data-tip="{words} {limb.name}"
    on.click={on.click()}
  >
    <LimbIcon limb={limb}/>
  </button>
}

// What a limb's button says, and what pressing it leads to.
table need_switch(need: Need) -> (Str, Need) {
  :either  => ("may have a", :present)
  :present => ("has a", :absent)
  :absent  => ("has no", :either)
}

table change_switch(change: Change) -> (Str, Change) {
  :keep => ("no change to the", :grow)
  :grow => ("grows a", :shed)
  :shed => ("sheds the", :keep)
}
