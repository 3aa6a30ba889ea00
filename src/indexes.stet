// The ways to find rows, other than by their keys. The store refuses any change that would give a
// unique key to two rows.
import unicode
import server/store
import ./rows { Part, Puppet, Shot }

pub data PuppetIndexes { name: store.Index<Text> }

pub PuppetIndexes is store.Indexes<Text, Puppet> {
  fn add_keys(edit self, _id: Text, puppet: Puppet) {
    @name.add_unique(unicode.name_key(puppet.name))
  }
}

pub data PartIndexes { puppet: store.Index<Text>, name: store.Index<(Text, Text)> }

pub PartIndexes is store.Indexes<Text, Part> {
  fn add_keys(edit self, _id: Text, part: Part) {
    @puppet.add(part.puppet_id)
    @name.add_unique((part.puppet_id, unicode.name_key(part.name)))
  }
}

pub data ShotIndexes {
  code: store.Index<Text>,
  puppet: store.Index<Text>,
  puppet_on_set: store.Index<Text>,
  log_number: store.Index<Int>,
}

pub ShotIndexes is store.Indexes<Text, Shot> {
  fn add_keys(edit self, _id: Text, shot: Shot) {
    claim every id: Text {
      @puppet.has(id) == ((old @puppet).has(id) or shot.plan.cast.has(id))
    }

    @code.add_unique(unicode.name_key(shot.plan.code))
    if shot.stage is :finished(log) { @log_number.add(log.number) }
    for puppet_id in shot.plan.cast {
      @puppet.add(puppet_id)

      // This is what keeps a puppet to one set at a time.
      if shot.stage is :on_set(_) { @puppet_on_set.add_unique(puppet_id) }
    }
  }
}
