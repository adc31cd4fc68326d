// What's saved of a player's work.
import json { Json }
import ./clerk
import ./motions { Motion }
import ./rules { Rule }
import ./trial { Trial }

// A rule, with an id that follows it when the list is reordered.
pub data Article { key id: Size, rule: Rule }

pub data Papers {
  // The motion that was last opened in any tab, which a new tab begins on.
  motion: Motion = :rumor,
  etiquettes: Map<Motion, List<Article>> = Map(),
  // The size of the shortest etiquette that has passed each motion.
  fewest_rules: Map<Motion, Size> = Map(),
  // That etiquette itself. A stamp that an earlier version saved has none.
  kept_rules: Map<Motion, List<Rule>> = Map(),
}
  where etiquettes.all((_, articles) => have_own_ids(articles))
    and kept_rules.all((passed, rules) => fewest_rules.get(passed) == rules.size)

pub Article is Json
pub Papers is Json

pub fn Papers.articles(self, motion: Motion) -> List<Article> {
  @etiquettes.get(motion) else as_articles(clerk.draft(motion))
}

// Replaces the rules that the player has `seen`. Returns false if those aren't the ones here.
pub fn Papers.amend(edit self, motion: Motion, seen: [Article], revised: [Article]) -> Bool {
  claim result == (old @articles(motion) == seen)
  claim if result { @articles(motion) == revised } else { identical(self, old self) }

  // An edit costs the player no other motion's rules, and no pass.
  claim every other: Motion {
    other == motion or @etiquettes.get(other) == (old @etiquettes).get(other)
  }

  claim identical(self, Papers { ..old self, etiquettes: @etiquettes })

  if @articles(motion) != seen { return false }
  @etiquettes[motion] = revised
  true
}

pub fn Papers.record_pass(edit self, trial: Trial) {
  require trial.has_passed()
  spec best_before = old (@fewest_rules.get(trial.motion) else trial.rules.size)
  claim @fewest_rules.get(trial.motion) == min(best_before, trial.rules.size)

  // Its rules are kept if they're shorter, or if they match a stamp that has none.
  spec kept_before = (old @kept_rules).get(trial.motion)
  claim if trial.rules.size < best_before
      or (trial.rules.size == best_before and kept_before is none) {
    @kept_rules.get(trial.motion) == trial.rules
  } else {
    @kept_rules.get(trial.motion) == kept_before
  }

  // The stamp never miscounts its rules, and nobody loses a solution except for a shorter one.
  claim if @kept_rules.get(trial.motion) is some(kept) {
    @fewest_rules.get(trial.motion) == kept.size
  }

  claim if kept_before is some(before) {
    @kept_rules.get(trial.motion) is some(now) and (now == before or now.size < before.size)
  }

  // A pass stamps no other motion, and costs the player none of their rules.
  claim every other: Motion {
    if other != trial.motion {
      @fewest_rules.get(other) == (old @fewest_rules).get(other)
        and @kept_rules.get(other) == (old @kept_rules).get(other)
    }
  }

  claim identical(@etiquettes, old @etiquettes) and @motion == old @motion

  (motion, size) = (trial.motion, trial.rules.size)
  fewest = @fewest_rules.get(motion) else size
  if size > fewest or (size == fewest and @kept_rules.has(motion)) { return }
  @fewest_rules[motion] = size
  @kept_rules[motion] = trial.rules
}

// The next motion that hasn't been passed, going round to any that were skipped.
pub fn Papers.next_motion(self, open: Motion) -> Motion? {
  waiting = Motion.all.filter(other => not @fewest_rules.has(other))
  waiting.first_where(other => Int(other) > Int(open)) else waiting.first()
}

fn have_own_ids(articles: [Article]) -> Bool {
  Set.of(articles.map(article => article.id)).size == articles.size
}

pub fn as_articles(rules: [Rule]) -> List<Article> {
  List.filled_by(rules.size, id => Article { id, rule: rules[id] })
}

pub fn unused_id(articles: [Article]) -> Size {
  claim every article in articles { article.id != result }

  var id: Size = 0
  while articles.any(article => article.id == id) { id += 1 }

  id
}
