// The game that's being played.
import ./survey
import ./week { Week }

pub var week = Week(:roommates, 1)
pub live statuses = survey.statuses(@week.fridge, @week.today())
