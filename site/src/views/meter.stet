// How often a row gets a turn, as a bar and a figure.
import ../music/standing { Standing }

pub view Meter(standing: Standing, is_folder: Bool) {
  <span class="meter">
    match standing {
      :regular(turns) => <Bar turns={turns}/>
      :seldom(turns) => if is_folder {
        <span class="flag">"seldom"</span><Figure turns={turns}/>
      } else {
        <Bar turns={turns}/>
      }
      :cannot_play => <span class="flag never">"can't play"</span>
      :empty => <span class="muted">"empty"</span>
      :part_of_work | :unknown => {}
    }
  </span>
}

view Bar(turns: Int) {
  <span class="bar"><span style.width="{turns}%"></span></span>
  <Figure turns={turns}/>
}

view Figure(turns: Int) { <span class="figure">"{turns}%"</span> }
