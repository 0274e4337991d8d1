// The panel that searches for the best setting, and gives its answer.
import icons { Icon }
import ../answer { answer, full_queue_warning, moment_text }
import ../choice { choose }
import ../family { judged }
import ../search { Findings, shortest_search_ms }
import ../searching
import ../session
import ../settings { Settings }
import ./scores { AllTried, ThreeScores }

live is_too_soon = session.evening.household.ms < shortest_search_ms

pub view Finder() {
  <section class="panel finder" aria-label="The best setting">
    <h2>"What should we set?"</h2>
    <p class="lead">
      "This replays the whole evening so far under many mixes of the remedies, and picks the one "
      "that protects the family at the least cost to the transfers."
    </p>
    <fieldset>
      <legend>"Protect"</legend>
      for activity in judged {
        <label>
          <input
            type="checkbox"
            aria-label="Protect the {activity.name}"
            checked={searching.protected.has(activity)}
            on.change={searching.protect(activity, checked)}
          />
          "the {activity.name}"
        </label>
      }
    </fieldset>
    <Controls/>
    if searching.findings is some(found) { <Result found={found}/> }
  </section>
}

view Controls() {
  <div class="controls">
    <button
      class="primary"
      disabled={@is_too_soon or searching.status is :running(_)}
      on.click={searching.start(session.evening, session.settings)}
    >
      <Icon name={icons.search}/>"Find our best setting"
    </button>
    if searching.status is :running(progress) {
      <button on.click={searching.stop()}>"Stop"</button>
      <progress aria-label="The search's progress" max="100" value={progress.percent}></progress>
      <small class="tried">"Tried {progress.tried} of {progress.total} settings"</small>
    }
    <small role="status">
      match searching.status {
        _
          if @is_too_soon => "This works once the evening is {shortest_search_ms / 1000} seconds old."
        :stopped => "The search was stopped."
        :could_not_start => "The search couldn't be loaded. Check your connection, and try again."
        :finished => "The search has finished."
        :idle | :running(_) => ""
      }
    </small>
  </div>
}

view Result(found: Findings) {
  live choice = choose(found.trials, found.plan, searching.protected)
  live nothing = found.score_of(Settings {})
  live told = answer(@choice.best, @nothing, searching.protected)
  live is_in_use = @choice.best.settings == session.settings

  <div class="result">
    <small class="until">"For the evening from 0:00 to {moment_text(found.until_ms)}"</small>
    <div class="headline">
      <h3 aria-live="polite">{@told.headline}</h3>
      <button
        class="apply"
        aria-pressed={@is_in_use}
        on.click={session.adjust(@choice.best.settings)}
      >
        if @is_in_use { "In use" } else { "Use" }
      </button>
    </div>
    <div class="answer">
      for sentence in @told.details { <p>{sentence}</p> }
    </div>
    <div class="full-queue" role="status">
      if @is_in_use
          and full_queue_warning(@choice.best.score, session.experiences) is some(warning) {
        <p>{warning}</p>
      }
    </div>
    <ThreeScores happened={found.happened} nothing={@nothing} best={@choice.best.score}/>
    <AllTried trials={found.trials} fates={@choice.fates}/>
  </div>
}
