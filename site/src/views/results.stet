import browser
import icons { Icon }
import widgets/tabs
import ../report { findings_csv }
import ../state/survey
import ./findings_table { FindingsTable }
import ./parts_table { PartsTable }

table Listing | title: Str {
  findings    | "Findings"
  parts       | "Parts of the route"
}

pub view Results() {
  var listing = Listing.findings

  <section id="results" class="panel" aria-label="Results">
    <header>
      <h2 class="print-only">{@listing.title}</h2>
      <tabs.Tabs
        id="listings"
        aria-label="Lists"
        items={Listing.all}
        selected={@listing}
        on.select={@listing = value}
      >
        view label(item) { {item.title} }
      </tabs.Tabs>
      <button class="ghost small" on.click={download()}>
        <Icon name={icons.download}/>"Download findings"
      </button>
      <button class="ghost small" on.click={Window.print()}>
        <Icon name={icons.printer}/>"Print"
      </button>
    </header>
    <tabs.Panel id="listings">
      match @listing {
        :findings => <FindingsTable/>
        :parts => <PartsTable/>
      }
    </tabs.Panel>
    <p class="footnote">
      "One line of heights says nothing of cross slope, width or handrails. Check those on site."
    </p>
  </section>
}

fn download() {
  text = findings_csv(survey.findings, survey.marks, survey.limits, survey.system)
  Files.download(File([text], "{survey.route.name} findings.csv"))
}
