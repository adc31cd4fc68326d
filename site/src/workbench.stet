// This tab's motion and the player's rules for it. Each edit is saved at once, and can be undone.
import storage
import extra/sortable
import extra/undo
import ./motions { Motion }
import ./papers { Article, Papers, as_articles, unused_id }
import ./rules { Rule }
import ./trial { Trial }

const tab_motion_key = "parliament-of-limbs-motion"

type History = undo.History<List<Article>>

// This tab's edits to one motion's rules, and the rules that they led to.
data Edits { history: History, latest: List<Article> }

var edits = Map<Motion, Edits>()

// Only :unsent outlasts a crash. Work that an earlier version left in :local is carried over.
live earlier = storage.slot("parliament-of-limbs", Papers {})
live saved = storage.slot("parliament-of-limbs", @earlier.value, area: :unsent)

pub var motion = starting_motion()

fn starting_motion() -> Motion {
  name = Storage.get(:session, tab_motion_key) else return @saved.value.motion
  Motion.from_name(name) else @saved.value.motion
}

// This also runs as the tab begins. If the browser refuses, a reload begins as a new tab would.
task keep_motion_for_reload {
  restart on @motion

  _ = Storage.set(:session, tab_motion_key, @motion.name)
}

// Undoing past another tab's edit would erase it.
live history = match @edits.get(@motion) {
  some(own) if own.latest == @articles => own.history
  else => History.new()
}

live kept_rules: List<Rule>? = @saved.value.kept_rules.get(@motion)

pub live is_unreadable = @saved.is_unreadable or (@saved.found is none and @earlier.is_unreadable)
pub live articles = @saved.value.articles(@motion)
pub live etiquette = @articles.map(article => article.rule)
pub live fewest_rules = @saved.value.fewest_rules
pub live can_restore = @kept_rules is some(rules) and rules != @etiquette
pub live next_motion = @saved.value.next_motion(@motion)
pub live can_undo = @history.can_undo()
pub live can_redo = @history.can_redo()

pub fn open(chosen: Motion) {
  if chosen == @motion { return }
  @motion = chosen
  @saved.change(it => it.motion = chosen)
}

pub fn record_pass(trial: Trial) { @saved.change(it => it.record_pass(trial)) }

pub fn add_rule() {
  revise(it => it.push(Article { id: unused_id(it), rule: Rule {} }))
}

pub fn remove_rule(id: Size) { revise(it => it.retain(article => article.id != id)) }

pub fn replace_rules(rules: [Rule]) { revise(it => it = as_articles(rules)) }

// A tab that was frozen may have missed a shorter pass, or an edit that it mustn't replace unseen.
pub fn restore_kept_rules() {
  seen = copy @articles
  @saved.read_again()
  if @articles == seen and @kept_rules is some(rules) { replace_rules(rules) }
}

pub fn set_rule(id: Size, rule: Rule) {
  revise(it => {
    if edit it.first_where(article => article.id == id) is some(found) { found.rule = rule }
  })
}

pub fn move_rule(move: sortable.Move<Size>) {
  revise(it => move.apply(edit it, article => article.id))
}

pub fn undo_edit() { take_step((steps, revised) => _ = steps.undo(edit revised)) }

pub fn redo_edit() { take_step((steps, revised) => _ = steps.redo(edit revised)) }

fn revise(make_change: fn(edit List<Article>)) {
  take_step((steps, revised) => steps.change(edit revised, make_change))
}

// A tab that was frozen may have missed another's edits. It then catches up, and saves nothing.
fn take_step(step: fn(edit History, edit List<Article>)) {
  (edited, seen) = (@motion, copy @articles)
  var own = Edits { history: @history, latest: seen }
  step(edit own.history, edit own.latest)
  if own.latest == seen { return }
  if @saved.change(it => it.amend(edited, seen, own.latest)) { @edits[edited] = own }
}
