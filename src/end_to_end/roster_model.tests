// The members and the technician act at random, and the running program and single runs are each
// compared with a model of the rules.
import io
import server/scenarios { start_command, wait }
import /src/main { with_files }
import ./machine { as_member, inside, remove, rename, report_of, run_once, save, stop }
import ./members_model { Edit, Name, SmallTag, holder_of }
import ./scene { roster_command }

// What a member or the technician does. Each is given time to settle before the next.
type Deed =
  | ask(Name, SmallTag, SmallTag)
  | spoil_file(Name)
  | delete_file(Name)
  | move_folder(Name)     // It leaves the tree, or comes back.
  | plant_namesake(Name)  // Or remove the one that's there.
  | allow(Name, SmallTag, SmallTag)
  | strike_off(Name)
  | relocate(Name, Edit)  // The roster lists a new folder, where this edit has been made.
  | spoil_roster
  | restart

const quick_command = "{roster_command} --settle 500ms"

type Deeds = List<Deed> where it.size <= 10
type Asking = tags(List<Int>) | spoiled | deleted

// A member, as README.md and NOTES.md describe it.
data Tenant {
  moves: Int = 0,
  allowed: List<Int>? = [1, 2, 3],
  file: Asking = :deleted,
  is_away: Bool = false,
  has_namesake: Bool = false,
  has_old_file: Bool = false,
  wished: List<Int> = [],
}

fn Tenant.may_have(self, tag: Int) -> Bool { @allowed?.has(tag) == true }

fn Tenant.has_problem(self) -> Bool {
  is_misplaced = @file is :deleted and (@has_namesake or @has_old_file)
  @allowed is not none and (@is_away or @file is :spoiled or is_misplaced)
}

data Building {
  tenants: Map<Name, Tenant>,
  holders: Map<Int, Name> = Map(),
  is_roster_whole: Bool = true,
}

fn Building.folder(self, name: Name) -> Text { name.name + "+".repeat(@tenants[name].moves) }

fn Building.save_roster(edit self) {
  var text = "member idle in .\n"
  for name, tenant in @tenants {
    tags = (tenant.allowed else continue).map(tag => "{tag}").join(" ")
    text.add("member {name.name} in {@folder(name)} ports {name.port} vlans {tags}\n")
  }

  save("etc/roster", "{text}end\n")
  @is_roster_whole = true
}

fn Building.write(edit self, name: Name, file: Asking) {
  @tenants[name].file = file
  path = "{if @tenants[name].is_away { "" } else { "in/" }}{@folder(name)}/{name.name}.intent"
  match file {
    :tags(tags) => save(path, "port {name.port} vlan {tags[0]} {tags[1]}\nend\n")
    :spoiled => save(path, "port {name.port}\n")
    :deleted => remove(path)
  }
}

// What the old file asked for counts no more, apart from what the member holds.
fn Building.relocate(edit self, name: Name, change: Edit) {
  edit tenant = @tenants[name]
  if tenant.file is not :deleted and not tenant.is_away { tenant.has_old_file = true }
  (tenant.moves, tenant.is_away) = (tenant.moves + 1, false)
  tenant.wished.retain(tag => @holders.get(tag) == name)

  as_member(() => io.make_folders(inside("in/{@folder(name)}")))
  @write(name, match change {
    :write(first, second) => :tags([first, second])
    :write_half => :spoiled
    :delete => :deleted
  })

  @save_roster()
}

// A restart is the caller's to make.
fn Building.act(edit self, deed: Deed) {
  match deed {
    :ask(name, first, second) => @write(name, :tags([first, second]))
    :spoil_file(name) => @write(name, :spoiled)
    :delete_file(name) => @write(name, :deleted)
    :move_folder(name) => {
      was_away = replace(edit @tenants[name].is_away, not @tenants[name].is_away)
      if was_away {
        rename(@folder(name), "in/{@folder(name)}")
      } else {
        rename("in/{@folder(name)}", @folder(name))
      }
    }
    :plant_namesake(name) => {
      had_one = replace(edit @tenants[name].has_namesake, not @tenants[name].has_namesake)
      path = "in/{name.name}.intent"
      if had_one { remove(path) } else { save(path, "port {name.port} vlan 1 2 3\nend\n") }
    }
    :allow(name, first, second) => {
      @tenants[name].allowed = [first, second]
      @save_roster()
    }
    :strike_off(name) => {
      @tenants[name].allowed = none
      @save_roster()
    }
    :relocate(name, change) => @relocate(name, change)
    :spoil_roster => {
      save("etc/roster", "member idle in .\n")
      @is_roster_whole = false
    }
    :restart => {}
  }
}

fn Building.forget_waiting(edit self) {
  for name, edit tenant in @tenants { tenant.wished.retain(tag => @holders.get(tag) == name) }
}

fn Building.askers(self, tag: Int) -> List<Name> {
  Name.all.filter(
    name => @tenants[name].wished.has(tag)
      and (@tenants[name].may_have(tag) or @holders.get(tag) == name)
  )
}

fn Building.settle(edit self) {
  for name, edit tenant in @tenants {
    if tenant.has_problem() { continue }
    tenant.wished = if tenant.allowed is not none and tenant.file is :tags(tags) {
      tags
    } else {
      []
    }

    @holders.retain(
      (tag, holder) => holder != name or (tenant.wished.has(tag) and tenant.may_have(tag))
    )
  }

  for tag in 1..=3 {
    if @askers(tag) is [only] { @holders[tag] = only }
  }
}

fn Building.check(self) {
  for tag in 1..=3 {
    expect holder_of(tag) == @holders.get(tag)
    for name, tenant in @tenants {
      (report, holds) = (report_of(name.name), @holders.get(tag) == name)
      is_barred = tenant.wished.has(tag) and not tenant.may_have(tag)
      expect report.starts_with("problem: ") == tenant.has_problem()
      expect report.contains("refused: vlan {tag} ") == (is_barred and not holds)
      expect report.contains("overdue: vlan {tag} ") == (is_barred and holds)
      expect report.contains("conflict: vlan {tag} ")
        == (@askers(tag).has(name) and @askers(tag).size > 1)
    }
  }
}

fn with_building_files(scene: fn()) {
  files = ["in/idle.intent", "in/acme/notes", "in/bolt/notes", "in/cole/notes", "etc/roster"]
  with_files(files.map(path => (path, "end".bytes)), scene)
}

// Acme starts with tags 1 and 2, and Bolt is waiting for tag 2.
fn check_deeds(deeds: [Deed]) {
  with_building_files(() => {
    var building = Building { tenants: Map.of(Name.all, name => (name, Tenant {})) }
    building.save_roster()
    var program = start_command(quick_command)
    for deed in [Deed.ask(:acme, 1, 2), :ask(:bolt, 2, 3)] + deeds {
      building.act(deed)
      if deed is :restart and building.is_roster_whole {
        stop(program)
        program = start_command(quick_command)
        building.forget_waiting()
      }

      wait(2s)
      building.settle()
      building.check()
    }
  })
}

test "with a roster, the switch and the reports match a model of the rules" (deeds: Deeds)
    with scenarios {
  set_time_limit(120s)
  check_deeds(deeds)
}

test "whatever state a file is in, what's withdrawn goes as the model says" with scenarios {
  set_time_limit(120s)
  name = each(Name.acme, :bolt)
  upset = each(Deed.spoil_file(name), :move_folder(name), :plant_namesake(name), :delete_file(name))
  withdrawal = each(Deed.allow(name, 1, 3), :strike_off(name))
  check_deeds([upset, withdrawal, :restart, :spoil_roster, :ask(name, 1, 2), upset])
}

test "whatever a moved member was waiting for goes as the model says" with scenarios {
  set_time_limit(120s)
  move = Deed.relocate(:bolt, each(Edit.write(2, 3), :write(3, 3), :write_half, :delete))
  (hindrance, relief) = each(
    (Deed.ask(:cole, 2, 2), Deed.delete_file(:acme)),
    (Deed.ask(:acme, 1, 2), Deed.ask(:acme, 1, 1)),
    (Deed.allow(:bolt, 3, 3), Deed.allow(:bolt, 2, 3)),
  )

  // The tag comes free either before the move or after it.
  check_deeds(
    each([hindrance, move, relief], [hindrance, relief, move]) + [Deed.delete_file(:acme)]
  )
}

// When README.md says that a single run exits with 3, in the model's terms.
fn Building.needs_attention(self) -> Bool {
  @tenants.any(
    (_, tenant) => tenant.has_problem()
      or tenant.wished.any(tag => not tenant.may_have(tag) or @askers(tag).size > 1)
  )
}

test "after each deed, a single run matches the model, and so does its exit code" (deeds: Deeds)
    with scenarios {
  set_time_limit(120s)
  with_building_files(() => {
    var building = Building { tenants: Map.of(Name.all, name => (name, Tenant {})) }
    building.save_roster()
    for deed in [Deed.ask(:acme, 1, 2)] + deeds {
      building.act(deed)
      if building.is_roster_whole {
        building.forget_waiting()
        building.settle()
        _ = run_once(if building.needs_attention() { 3 } else { 0 }, "--roster etc/roster")
      } else {
        _ = run_once(1, "--roster etc/roster")
      }

      if building.is_roster_whole { building.check() }
    }
  })
}
