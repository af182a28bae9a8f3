// How many children of each age one adult may watch.
import drafts
import editing { Draft }
import widgets/dialog
import ../../share/ratios { AgeGroup, Ratio, Ratios }
import ../../src/policy
import ./form_parts { FormFooter }

pub view RatiosSection(saved: Ratios, may_change: Bool) {
  var is_editing = false

  <section>
    <header>
      <hgroup>
        <h2>"Ratios"</h2>
        <p>"The youngest child in a room sets its ratio. Check these against your license."</p>
      </hgroup>
      if may_change {
        <button on.click={@is_editing = true}>"Change ratios"</button>
      }
    </header>
    <dl class="stats ratios">
      for group in AgeGroup.all {
        <div class="age-{group.name}">
          <dt><span class="swatch"></span>{group.label}</dt>
          <dd>"1:{saved.for_group(group)}"</dd>
        </div>
      }
    </dl>
    if @is_editing {
      <RatiosDialog saved={saved} on.close={@is_editing = false}/>
    }
  </section>
}

view RatiosDialog(saved: Ratios, on.close) {
  var draft = Draft.of(saved)

  <dialog.Dialog aria-label="Ratios" on.close={on.close()}>
    <h2>"Children for each adult"</h2>
    <form
      edits={edit @draft}
      key={1}
      on.submit={
        await Server.policy.set_ratios(form)
        on.close()
      }
    >
      <div class="field-grid">
        <RatioField group={:infants} ratio={edit @draft.infants}/>
        <RatioField group={:toddlers} ratio={edit @draft.toddlers}/>
        <RatioField group={:twos} ratio={edit @draft.twos}/>
        <RatioField group={:preschool} ratio={edit @draft.preschool}/>
        <RatioField group={:school_age} ratio={edit @draft.school_age}/>
      </div>
      <drafts.Autosave name="ratios"/>
      <FormFooter on.close={on.close()}/>
    </form>
  </dialog.Dialog>
}

view RatioField(group: AgeGroup, edit ratio: Draft<Ratio>) {
  <div>
    <label>{group.label} <input type="number" min="1" value={edit @ratio} required/></label>
  </div>
}
