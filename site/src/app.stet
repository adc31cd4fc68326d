import icons { Icon }
import widgets/tabs
import widgets/tooltips
import ./body { Body }
import ./chart_view { Chart }
import ./court_view { Court }
import ./editor { Editor }
import ./help { Help }
import ./minutes_view { MinutesPanel }
import ./motions { Motion }
import ./order_paper { OrderPaper }
import ./portraits { Portrait }
import ./square_view { Square }
import ./workbench

view Page() {
  <div class="house dark" on.keydown={help.press(event)}>
    <header class="masthead">
      <h1>
        <Portrait body={Body { horn: true, hoof: true, tail: true, wing: true }}/>
        "A Parliament of Limbs"
      </h1>
      <button class="ghost small" aria-label="How to play" on.click={help.open()}>
        <Icon name={icons.book_open}/>
        <span class="wide-only">"How to play"</span>
      </button>
      <tabs.Tabs
        id="motions"
        aria-label="Motions"
        items={Motion.all}
        selected={workbench.motion}
        on.select={workbench.open(value)}
      >
        view label(motion) { <MotionSeat motion={motion}/> }
      </tabs.Tabs>
    </header>
    <main>
      if workbench.is_unreadable {
        <p class="alert warning" role="alert">
          "Your saved work couldn't be read, so it has been set aside."
        </p>
      }
      <tabs.Panel id="motions" class="chamber">
        <div class="desk">
          <OrderPaper motion={workbench.motion}/>
          <Editor/>
        </div>
        <div class="floor">
          <Square/>
          <Chart/>
          <Court/>
        </div>
        <MinutesPanel/>
      </tabs.Panel>
    </main>
    <Help/>
    <tooltips.Tooltips/>
  </div>
}

view MotionSeat(motion: Motion) {
  has_passed = workbench.fewest_rules.has(motion)

  <span class="motion-seat" class.passed={has_passed} data-tip={motion.title}>
    "{Int(motion) + 1}"
    <span class="sr-only">
      ". {motion.title}"
      if has_passed { ", passed" }
    </span>
  </span>
}
