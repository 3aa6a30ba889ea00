part of schedule

proof fn forecast_gives_warnings(db: State, parts: [PartForecast], shot: ScheduledShot) {
  require is_whole_forecast(db, parts) and has_calls_and_flags(parts, shot.id, shot.parts)
  require is_coming(db, shot.id) and db.shots.row(shot.id)?.plan == shot.plan
  claim has_warnings(db, shot)

  prove every part in parts {
    every it in part.coming {
      it.step.is_too_long == (it.frames > part.allowance)
        and it.step.is_too_long == (it.step.wear_at_end > part.allowance)
    }
  } by {
    forecast_spec.only_long_shots_go_over(db, part)
  }

  prove every part in parts {
    if shot.plan.cast.has(part.puppet.id) {
      any it in part.coming { it.shot.id == shot.id and it.frames == shot.plan.frames }
    }
  }

  prove every part in parts {
    every it in part.coming { appearances_of(part).has(it) }
  }

  prove every id: Text {
    if is_too_long_for(db, shot.plan, id) {
      any part in parts {
        part.id == id and shot.plan.cast.has(part.puppet.id) and shot.plan.frames > part.allowance
      }
    }
  }
}
