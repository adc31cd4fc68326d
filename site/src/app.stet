import widgets/tabs
import widgets/tooltips
import ./body { Body }
import ./chart_view { Chart }
import ./clerk
import ./editor { Editor }
import ./motions { Motion }
import ./portraits { Portrait }
import ./square_view { Square }
import ./workbench

view Page() {
  <div class="house dark">
    <header class="masthead">
      <h1>
        <Portrait body={Body { horn: true, hoof: true, tail: true, wing: true }}/>
        "A Parliament of Limbs"
      </h1>
      <tabs.Tabs
        id="motions"
        aria-label="Motions"
        items={Motion.all}
        selected={workbench.motion}
        on.select={workbench.open(value)}
      >
        view label(motion) {
          "{Int(motion) + 1}" <span class="sr-only">". {motion.title}"</span>
        }
      </tabs.Tabs>
    </header>
    <main>
      <tabs.Panel id="motions" class="chamber">
        <div class="desk">
          <OrderPaper motion={workbench.motion}/>
          <Editor/>
        </div>
        <div class="floor">
          <Square/>
          <Chart/>
        </div>
      </tabs.Panel>
    </main>
    <tooltips.Tooltips/>
  </div>
}

view OrderPaper(motion: Motion) {
  <section class="order-paper" aria-label="The motion">
    <p class="eyebrow">"Motion {Int(motion) + 1} · {motion.title}"</p>
    <h2>"Make everyone grow a wing exactly when " <em>{motion.condition()}</em> "."</h2>
    <p>{clerk.briefing(motion)}</p>
  </section>
}
