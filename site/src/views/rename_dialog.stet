// Gives a topic another name, which merges it with any topic that has that name already.
import text_search
import widgets/combobox
import widgets/dialog
import ../rules/topics { topic_named }
import ../store

pub view RenameDialog(topic: Text, on.renamed: Text, on.close) {
  var typed = topic

  live others = store.vocabulary.of_sample.topics.filter(other => other != topic)
  live name = topic_named(@typed, @others)
  live is_merge = @others.has(@name)

  fn rename() {
    if @name.is_empty() { return }
    new_name = copy @name
    on.close()
    on.renamed(new_name)
    store.rename_topic(topic, new_name)
  }

  <dialog.Dialog aria-label="Rename or merge a topic" on.close={on.close()}>
    <form on.submit={rename()}>
      <h2>"Rename “{topic}”"</h2>
      <combobox.Combobox
        aria-label="New name"
        text={@typed}
        options={@others.filter(other => @typed == topic or text_search.contains(other, @typed))}
        no_options=""
        on.input={@typed = value}
        on.pick={@typed = value}
      >
        view row(other) { {other} }
      </combobox.Combobox>
      <p class="muted" role="status">
        if @is_merge {
          "All of its marks will join “{@name}”, and a review that has both will count once. This can't be undone."
        } else {
          "This renames both its praise and its complaints. To merge it, give it another topic's name."
        }
      </p>
      <footer>
        <button type="button" on.click={on.close()}>"Cancel"</button>
        <button class="primary" disabled={@name.is_empty()}>
          if @is_merge { "Merge" } else { "Rename" }
        </button>
      </footer>
    </form>
  </dialog.Dialog>
}
