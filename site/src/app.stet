import widgets/dialog
import widgets/toasts
import widgets/tooltips
import ./rules/incoming
import ./rules/season { Season }
import ./store
import ./today { local_today }
import ./views/sidebar { Sidebar }
import ./views/tree_dialog { AddTreeDialog }
import ./views/tree_screen { Part, TreeScreen }
import ./views/unreadable_warnings { UnreadableWarnings }
import ./views/welcome { ExampleNote, Welcome }

// Nothing on the page logs a storm, a pruning or a visit for a day that hasn't come. Answering a
// question saves a visit that's already there, whatever its date. A merge, which begins by
// translating a file's season, takes that file's dates, and they may reach tomorrow.
// rules/season_merge.stet claims that it adds no others.
claim before Season.set_event(_, _, logged) {
  incoming.translate called or any local_today returned now { logged.date <= now }
}

claim before Season.record(changed, visit, _) {
  changed.visits.any(it => it.date == visit.date)
    or incoming.translate called
    or any local_today returned now { visit.date <= now }
}

// No key is deleted from the browser's storage without a yes.
claim before Storage.set(_, _, text) { text is not none or dialog.confirm returned true }

// The address says what's open, so a reload or Back returns to it. All of that is in the query,
// since a host that only serves files has no other paths.
view Page(tree: Int? = none, year: Int? = none, edit part: Part = :notes) at "/" {
  live open_id =
    store.book.trees.keys().first_where(id => id == tree) else store.book.trees.keys().first()

  <div class="shell side">
    <Sidebar open_id={@open_id}/>
    <main class="flow">
      <UnreadableWarnings/>
      if store.is_unsaved {
        <p class="alert danger screen-only" role="alert">
          "This browser couldn't save your latest changes. Before you close the page, download the notebook from “Back up or share”."
        </p>
      }
      if @open_id is some(id) and store.book.trees.get(id) is some(open) {
        if open.is_example { <ExampleNote/> }
        <TreeScreen key={id} id={id} tree={open} year={year} part={edit @part}/>
      } else {
        <Welcome/>
      }
    </main>
    <AddTreeDialog/>
    <dialog.ConfirmDialog/>
    <toasts.ToastList/>
    <tooltips.Tooltips/>
  </div>
}
