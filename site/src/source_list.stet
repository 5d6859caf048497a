// Where the owner adds, renames and retires sources.
import editing { Draft }
import icons { Icon }
import text_search
import ../../src/sources { ListedSource, SourceName }

const common_sources: List<SourceName> = [
  "A friend", "Google", "Instagram", "Walked past", "Didn't say",
]

pub view SourceList(listed: List<ListedSource>) {
  <section class="stack sources">
    <hgroup>
      <h2>"Sources"</h2>
      <p>
        "The answers to “How did you hear of us?” A retired one keeps its people, but takes no more."
      </p>
    </hgroup>
    <form
      class="row"
      on.submit={
        _ = await Server.sources.add(form)
        form.reset()
      }
    >
      <div>
        <input
          name="name"
          aria-label="New source"
          placeholder="New source"
          required
          autocomplete="off"
        />
      </div>
      <button class="primary">"Add source"</button>
    </form>
    if listed.size < common_sources.size { <Suggestions listed={listed}/> }
    if listed.is_empty() {
      <p class="empty">"The front desk can enter newcomers once there's a source to choose."</p>
    }
    <ul class="list">
      for source in listed { <SourceRow source={source}/> }
    </ul>
  </section>
}

view Suggestions(listed: List<ListedSource>) {
  <div class="row">
    for name in common_sources if not listed.any(it => text_search.equals_no_case(it.name, name)) {
      <button class="small" aria-label="Add {name}" on.click={_ = await Server.sources.add(name)}>
        <Icon name={icons.plus}/>{name}
      </button>
    }
  </div>
}

view SourceRow(source: ListedSource) {
  var is_renaming = false

  <li tabindex="-1">
    if @is_renaming {
      <RenameForm source={source} on.close={@is_renaming = false}/>
    } else {
      <div>
        <span class="name" class.muted={source.is_retired}>{source.name}</span>
        if not source.former_names.is_empty() {
          <small>"Formerly {source.former_names.join(", ")}"</small>
        }
      </div>
      if source.is_retired { <span class="badge">"Retired"</span> }
      <button class="ghost small" aria-label="Rename {source.name}" on.click={@is_renaming = true}>
        "Rename"
      </button>
      verb = if source.is_retired { "Restore" } else { "Retire" }
      <button
        class="ghost small"
        aria-label="{verb} {source.name}"
        on.click={await Server.sources.set_retired(source.id, not source.is_retired)}
      >
        {verb}
      </button>
    }
  </li>
}

view RenameForm(source: ListedSource, on.close) {
  var draft = Draft.of(source.name)

  <form
    class="row"
    edits={edit @draft}
    key={source.id}
    on.submit={
      await Server.sources.rename(source.id, form)
      on.close()
    }
  >
    <div><input aria-label="New name" value={edit @draft} required autofocus/></div>
    <button class="primary">"Save name"</button>
    <button type="button" on.click={on.close()}>"Cancel"</button>
  </form>
}
