// The motion that's being debated, and the clerk's help with it.
import icons { Icon }
import ./clerk
import ./motions { Motion }
import ./workbench

pub view OrderPaper(motion: Motion) {
  <section class="order-paper" id="order-paper" tabindex="-1" aria-label="The motion">
    <p class="eyebrow">"Motion {Int(motion) + 1} · {motion.title}"</p>
    if workbench.fewest_rules.get(motion) is some(fewest) {
      <p class="stamp">"Passed with {fewest.with_noun("rule", "rules")}"</p>
    }
    <h2>"Make everyone grow a wing exactly when " <em>{motion.condition()}</em> "."</h2>
    <p>{clerk.briefing(motion)}</p>
    <details key={motion}>
      <summary>
        "Ask the clerk, who does it in {clerk.solution(motion).size.with_noun("rule", "rules")}"
      </summary>
      <p class="hint">{clerk.hint(motion)}</p>
      <button class="small" on.click={workbench.replace_rules(clerk.solution(motion))}>
        <Icon name={icons.scroll_text}/>
        "Replace my rules with the clerk's"
      </button>
    </details>
  </section>
}
