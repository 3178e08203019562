import icons { Icon }
import ../../share/job_list { Area }

pub view AreaIcon(area: Area) {
  <span class="tile">
    <Icon
      name={match area {
        :other => icons.hammer
        :roof => icons.house
        :structure => icons.brick_wall
        :windows => icons.grid_2x2
        :kitchen => icons.cooking_pot
        :bathroom => icons.bath
        :bedroom => icons.bed_double
        :living => icons.sofa
        :heating => icons.flame
        :electrics => icons.zap
        :plumbing => icons.droplets
        :outside => icons.trees
      }}
    />
  </span>
}
