import ../rules/notebook { Proposal }
import ../rules/tree { TreeId }
import ../store
import ../words/verdicts
import ./gap_table { GapTable }
import ./made_up_note { MadeUpNote }
import ./tree_dialog { AddTreeButton }

pub view SuccessionPanel(id: TreeId) {
  proposals = store.book.proposals_for(id)

  for proposal in proposals { <ProposalCard proposal={proposal}/> }
  if proposals.is_empty() {
    <div class="empty">
      <h2>"No replacement has been proposed"</h2>
      <p>
        "Watch a young tree alongside this one to see whether they bloom together. "
        "If it's already in the notebook, edit it and say which tree it would replace."
      </p>
      <AddTreeButton replaces={id}>"Add a young tree"</AddTreeButton>
    </div>
  } else {
    <p class="muted">
      "Each bar covers every gap that the two trees' date ranges allow. A season counts only if both "
      "of its bars lie wholly within the green band, and neither tree has an open question."
    </p>
  }
}

view ProposalCard(proposal: Proposal) {
  protocol = store.book.protocol
  found = proposal.comparison

  <article class="proposal">
    <div class="verdict verdict-{found.verdict.name}">
      <h2>"Can {proposal.young_name} succeed {proposal.original_name}?"</h2>
      for i, name in proposal.made_up key i { <MadeUpNote name={name}/> }
      <strong>{found.verdict.label}</strong>
      <p>{verdicts.reasons(found, protocol)}</p>
      <ul>
        for season in found.shared {
          <li class="standing-{season.standing.name}">
            <b>"{season.year}"</b>" {season.standing.label}"
          </li>
        }
      </ul>
      for i, note in verdicts.unseen_stages(proposal) key i { <p class="unseen">{note}</p> }
      for i, note in verdicts.doubtful_stages(proposal) key i { <p class="doubtful">{note}</p> }
    </div>
    if not found.shared.is_empty() {
      <GapTable shared={found.shared} tolerance={protocol.tolerance_days}/>
    }
  </article>
}
