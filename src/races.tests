// Several people use one day at once. Whatever they're told has to fit some order of their calls.
import concurrency_check { Call, Timing }
import sim
import tasks
import time { Date }
import server/scenarios
import ../share/clock { time_at }
import ./attendance { Arrival }
import ./club { Club, small_club, today }
import ./diaries
import ./main { play }
import ./moments { Writing }
import ./releases { Choice, ChosenGroup }

with scenarios

type Team = foxes | owls

// Each is about Mia, and the moments are written for the group's time at 10:00.
type Request =
  | join(Team, from: Team?)
  | write(Team)
  | look
  | release(Team, seen: Int)
  | take_back(Team, seen: Int)
  | read

type Answer =
  | done
  | refused
  | sheet(Team, revision: Int, is_released: Bool)  // of Mia's group, or else of Foxes
  | diary(Team, moment_count: Int)

data Model {
  team: Team? = none,
  written: List<Team> = [],
  revisions: List<Int> = [0, 0],  // by team
  is_released: Bool = false,
}

// Only Mia's group can be released, since no other has a child.
fn Model.answer(edit self, request: Request) -> Answer {
  changed = match request {
    :join(team, from) if not @is_released and (@team is none or @team == team or @team == from) => {
      if @team is some(left) and left != team { @revisions[Int(left)] += 1 }
      @team = team
      team
    }
    :write(team) if not @is_released or @team != team => {
      @written.push(team)
      team
    }
    :release(team, seen)
        if seen == @revisions[Int(team)] and not @is_released and @team == team => {
      @is_released = true
      team
    }
    :take_back(team, seen) if seen == @revisions[Int(team)] and @is_released and @team == team => {
      @is_released = false
      team
    }
    :look => {
      team = @team else :foxes
      return :sheet(team, @revisions[Int(team)], @is_released)
    }
    :read if @is_released and @team is some(team) =>
      return :diary(team, @written.count(it => it == team))
    else => return :refused
  }

  @revisions[Int(changed)] += 1
  :done
}

fn id_of(club: Club, team: Team) -> Text {
  if team is :foxes { club.foxes } else { club.owls }
}

fn choice(club: Club, team: Team, revision: Int) -> Choice {
  chosen = ChosenGroup { id: id_of(club, team), revision }
  Choice { groups: [chosen], child_ids: Set.of([club.mia]) }
}

fn send(club: Club, date: Date, request: Request) -> Answer {
  {
    match request {
      :join(team, from) => {
        arrival = Arrival { child_id: club.mia, from_group_id: from.map(it => id_of(club, it)) }
        instructor = if team is :foxes { club.ivo } else { club.una }
        instructor.send(Server.attendance.join(date, id_of(club, team), time_at(9), [arrival]))
      }
      :write(team) => {
        instructor = if team is :foxes { club.ivo } else { club.una }
        instructor.send(Server.moments.add(date, id_of(club, team), Writing {
          at: time_at(10),
          text: "Cocoa.",
        }))
      }
      :look => {
        sheet = club.sheet(date)
        stays = sheet.children.flat_map(child => copy child.itinerary.stays)
        team: Team = if stays.any(stay => stay.group_id == club.owls) { :owls } else { :foxes }
        id = id_of(club, team)
        return :sheet(team, sheet.revisions.get(id) else 0, sheet.released_by.has(id))
      }
      :release(team, seen) => club.supervisor.send(
        Server.releases.release(date, choice(club, team, seen), sends_mail: true)
      )
      :take_back(team, seen) =>
        club.supervisor.send(Server.releases.take_back(date, choice(club, team, seen)))
      :read => {
        [chapter] =
          club.ann.send(Server.diaries.read(club.mia, date)).chapters else panic("one stay")
        return :diary(
          if chapter.group.id == club.foxes { :foxes } else { :owls },
          chapter.entries.size,
        )
      }
    }
  } catch refusal {
    expect refusal.kind is :invalid | :not_found or refusal.code == "changed_elsewhere"
    return :refused
  }

  :done
}

type Made = Call<Request, Answer>

fn make(club: Club, date: Date, request: Request) -> Made {
  concurrency_check.call(request, Timing { gaps: [0s, 0s, 1ms, 5ms] }, it => send(club, date, it))
}

// The supervisor keeps releasing the group that they see Mia in, or taking it back.
fn supervise(club: Club, date: Date) -> List<Made> {
  var made = List<Made>()
  for _ in 0..3 {
    looked = make(club, date, :look)
    some(:sheet(team, seen, is_released)) = looked.result else panic("a sheet is never refused")
    made.append([
      looked,
      make(club, date, if is_released { :take_back(team, seen) } else { :release(team, seen) }),
    ])
  }

  made
}

fn race(club: Club, date: Date) -> List<Made> {
  plans: List<List<Request>> = [
    [:join(:foxes, none), :write(:foxes), :join(:foxes, :owls)],
    [:join(:owls, none), :write(:owls), :write(:owls)],
    [:read, :read, :read, :read, :read],
  ]

  concurrency_check.merge(tasks.map_index(plans.size + 1, i => {
    plan = plans.get(i) else return supervise(club, date)
    plan.map(request => make(club, date, request))
  }))
}

// Each seed runs the tasks in another order, and one club is used for several races.
test "callers who race over a day get answers that fit one order of their calls" (_seed: sim.Seed) {
  set_time_limit(2m)
  play(() => {
    club = small_club()
    for days_ago in 0..5 {
      made = race(club, today.plus_days(-days_ago) else never)
      expect made.all(call => call.result is not none)
      expect concurrency_check.find_violation(
        Model {},
        made,
        (edit model, call) => model.answer(call.request) == call.result,
      ) is none
    }
  })
}
