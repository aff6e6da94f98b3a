// Which resource each platform and section is.

import ../steps { Place }
import ../timetable { BadTimetable, Margin, Section, Station, Timetable }

pub type ResourceId = Int

pub type Kind = platform | single_track | double_track

pub data Resource { kind: Kind, margin: Margin }

// A section as it's run in one direction.
pub data Line { resource: ResourceId, is_reversed: Bool }

pub type Tracks {
  pub readonly resources: List<Resource> = [],
  // By station, and then by platform.
  pub readonly platforms: Map<Text, Map<Text, ResourceId>> = Map(),
  pub readonly lines: Map<(Text, Text), Line> = Map(),
}

// To a claim, a platform is a line that has only one direction.
pub spec fn Tracks.find(self, place: Place) -> Line? {
  match place {
    :platform(station, name) => Line {
      resource: try (try @platforms.get(station)).get(name),
      is_reversed: false,
    }
    :line(from, to) => @lines.get((from, to))
  }
}

// Two places have one resource exactly if they're the same track.
pub spec fn Tracks.matches(self, timetable: Timetable) -> Bool {
  opaque

  (every place: Place {
    if @find(place) is some(line) {
      @resources.get(line.resource) is some(resource)
        and resource.suits(timetable, place)
        and @find(place.reversed()) is some(back)
        and (back.resource == line.resource or resource.kind is :double_track)
    }
  })
    and every a: Place {
      every b: Place {
        if @find(a) is some(one) and @find(b) is some(other) and one.resource == other.resource {
          a.is_same_track(timetable, b) and (one.is_reversed == other.is_reversed) == (a == b)
        }
      }
    }
}

pub spec fn Resource.suits(self, timetable: Timetable, place: Place) -> Bool {
  place.has_margin(timetable, @margin) and (@kind is :platform) == (place is :platform(_, _))
}

// A single-track section's resource is known to be one, in both directions.
pub spec fn Tracks.has_section(self, section: Section) -> Bool {
  section.track is :double
    or (@is_single(:line(section.from, section.to)) and @is_single(:line(section.to, section.from)))
}

spec fn Tracks.is_single(self, place: Place) -> Bool {
  @find(place) is some(line) and @resources.get(line.resource)?.kind == :single_track
}

pub fn Tracks.new(timetable: Timetable) -> Tracks fails BadTimetable {
  claim if succeeds { result.matches(timetable) }
  claim if succeeds {
    every section in timetable.sections { result.has_section(section) }
  }

  var tracks = Tracks {}
  for station in timetable.stations { tracks.add_station(station, proof_only(timetable)) }

  for index, section in timetable.sections {
    invariant every added in timetable.sections[..index] { tracks.has_section(added) }

    tracks.add_section(section, proof_only(timetable))
  }

  tracks
}

fn Tracks.add_resource(edit self, kind: Kind, margin: Margin) -> ResourceId {
  @resources.push(Resource { kind, margin })
  @resources.size - 1
}

fn Tracks.add_station(edit self, station: Station, timetable: ProofOnly<Timetable>)
    fails BadTimetable {
  proved require @matches(timetable) and timetable.stations.has(station)
  claim @matches(timetable)

  if @platforms.has(station.name) { fail :duplicate_station(station.name) }

  spec before = self
  var platforms = Map<Text, ResourceId>()
  for name in station.platforms {
    invariant before.resources.is_prefix_of(@resources)
    invariant every _, id in platforms {
      id >= before.resources.size
        and @resources.get(id) == (Resource { kind: :platform, margin: station.platform_gap })
    }

    invariant every a, one in platforms {
      every b, other in platforms { a == b or one != other }
    }

    platforms[name] = @add_resource(:platform, station.platform_gap)
  }

  @platforms[station.name] = platforms
}

fn Tracks.add_section(edit self, section: Section, timetable: ProofOnly<Timetable>)
    fails BadTimetable {
  proved require @matches(timetable) and timetable.sections.has(section)
  claim @matches(timetable)
  claim if succeeds { @has_section(section) }
  claim every other in timetable.sections {
    if (old self).has_section(other) { @has_section(other) }
  }

  Section { from, to, track, headway } = section
  if not @platforms.has(from) { fail :unknown_station(from) }
  if not @platforms.has(to) { fail :unknown_station(to) }
  if @lines.has((from, to)) { fail :duplicate_section(from, to) }

  prove @find(:line(to, from)) is none
  forward = @add_resource(if track is :single { :single_track } else { :double_track }, headway)
  backward = if track is :single { forward } else { @add_resource(:double_track, headway) }
  @lines[(from, to)] = Line { resource: forward, is_reversed: false }
  @lines[(to, from)] = Line { resource: backward, is_reversed: true }
}
