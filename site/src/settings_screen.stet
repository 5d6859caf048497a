// What the owner decides for the whole studio.
import ../../src/sources
import ./shell { Shell }
import ./source_list { SourceList }

view SettingsScreen() at "/settings" in Shell {
  live listed = await Server.sources.list()

  <title>"Settings"</title>
  <header>
    <hgroup><h1>"Settings"</h1><p>"What you choose here applies to the whole team."</p></hgroup>
  </header>
  <div class="columns">
    <SourceList listed={@listed}/>
  </div>
}

view Home() at "/" in Shell { <h1>"Leads of the Same Age"</h1> }
