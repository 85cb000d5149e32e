// Shows how many people fit what the story says about one source, and how it came to that.
import icons { Icon }
import ./assessment { Assessment, Step }
import ./count_problems { CountField }
import ./crowd_picture { CrowdPicture }
import ./desk
import ./notebook { source_name }
import ./quoted_words { QuotedWords }
import ./series

pub view CrowdPanel(shown: Assessment) {
  <section class="crowd" aria-label="The crowd">
    if shown.staff > 0 {
      <p class="headline" role="status">
        <strong>{shown.crowd.count.with_commas()}</strong>
        " "
        <span>{after_count(shown)}</span>
      </p>
      <CrowdPicture
        staff={shown.staff}
        counts={shown.steps.map(step => step.count)}
        limit={shown.limit}
        preview={desk.previewed_count}
      />
    }
    <VerdictNote shown={shown}/>
    <label class="limit">
      "Warn me at"
      <input
        inputmode="numeric"
        aria-label={CountField.limit.label()}
        key={shown.source}
        value={shown.limit}
        on.change={desk.set_limit(shown.source, value)}
      />
      "people or fewer"
    </label>
    if shown.staff > 0 { <Narrowing shown={shown}/> }
  </section>
}

// The rest of a line such as "1 of 159 fits Source A".
pub fn after_count(shown: Assessment) -> Text {
  verb = if shown.crowd.count == 1 { "fits" } else { "fit" }
  "of {shown.staff.with_commas()} {verb} {source_name(shown.source)}"
}

view VerdictNote(shown: Assessment) {
  <div class="verdict" class.is-warning={shown.verdict.is_warning}>
    <Icon name={if shown.verdict.is_warning { icons.triangle_alert } else { icons.info }}/>
    <div>
      <h2>{shown.verdict.title}</h2>
      <p>{shown.verdict.advice}</p>
      if not shown.verdict.is_warning and desk.loose_in_all > 0 {
        <p class="uncounted">
          <b>
            "This leaves out {desk.loose_in_all.with_noun("detail", "details")} that you haven’t linked to anyone."
          </b>
        </p>
      }
      if shown.crowd.unsure > 0 {
        <p class="unsure">
          "Up to {shown.crowd.unsure.with_commas()} more might fit, but your head counts don’t say."
        </p>
      }
    </div>
  </div>
}

view Narrowing(shown: Assessment) {
  <h3 class="eyebrow">"What a reader learns"</h3>
  <ol class="steps">
    <Bar count={shown.staff} shown={shown}>"Everyone there"</Bar>
    <Steps steps={shown.steps[..shown.published.size]} shown={shown}/>
    if not desk.published.is_empty() {
      <Bar count={shown.published_count} shown={shown} class="published-count">
        if desk.published.size == 1 {
          "The published story alone leaves"
        } else {
          "The published stories alone leave"
        }
      </Bar>
    }
    <Steps steps={shown.steps[shown.published.size..]} shown={shown}/>
  </ol>
}

view Steps(steps: [Step], shown: Assessment) {
  for i, step in steps key i {
    <Bar count={step.count} shown={shown}>
      <StepLabel key={(shown.source, step.detail.topic)} step={step}/>
    </Bar>
  }
}

view StepLabel(step: Step) {
  <QuotedWords sightings={step.sightings} verb="Find"/>
  " "
  <small>
    {desk.workplace.topic_name(step.detail.topic)}
    if step.sightings.size > 1 { ", {step.sightings.size} times" }
    if not desk.published.is_empty() { ", in {series.names(step.sightings)}" }
  </small>
}

view Bar(count: Int, shown: Assessment, children: view(), ...li) {
  <li class.is-low={count <= shown.limit} ...>
    <span>children()</span>
    " "
    <b>{count.with_commas()}</b>
    <i style.width="{F64(count) * 100.0 / F64(max(shown.staff, 1))}%"></i>
  </li>
}
