// Stand-ins for the two services, and a home for them to serve.

// In Home Assistant, a lamp and a motion sensor that openHAB has too, and a porch light that it
// doesn't.
pub const entities = `
  [
    {"entity_id": "light.hall", "state": "off", "attributes": {"friendly_name": "Hall lamp"}},
    {"entity_id": "light.porch", "state": "off", "attributes": {"friendly_name": "Porch"}},
    {"entity_id": "binary_sensor.motion", "state": "off", "attributes": {}},
    {"entity_id": "sensor.warmth", "state": "20", "attributes": {"id": 7}},
    {"entity_id": "light.downstairs", "state": "off",
     "attributes": {"friendly_name": "Downstairs", "entity_id": ["light.hall", "light.porch"]}},
    {"entity_id": "scene.film", "state": "unknown",
     "attributes": {"friendly_name": "Film", "id": "s1", "entity_id": ["light.hall"]}},
    {"entity_id": "automation.first", "state": "on",
     "attributes": {"friendly_name": "Save energy", "id": "a1"}},
    {"entity_id": "automation.disabled", "state": "off", "attributes": {"id": "a2"}}
  ]
  `

pub const hardware = `
  [
    {"entity_id": "light.hall", "device_id": "d1", "area_id": "hall", "manufacturer": "Acme",
     "serial_number": null, "connections": [["zigbee", "00:17:88:01:02:03:04:ab"]]},
    {"entity_id": "light.porch", "device_id": null, "area_id": null, "manufacturer": null,
     "serial_number": null, "connections": []},
    {"entity_id": "binary_sensor.motion", "device_id": "d2", "area_id": "hall",
     "manufacturer": "Acme", "serial_number": "M-42", "connections": []}
  ]
  `

pub const film_scene = `{"entities": {"light.hall": {"state": "off"}, "light.porch": "on"}}`

// In openHAB, the lamp has a dimmer, a switch and a dial for its warmth. "Porch" is another device
// than Home Assistant's.
pub const things = `
  [
    {"UID": "zigbee:device:1", "configuration": {"zigbee_macaddress": "00178801020304AB"},
     "properties": {}, "channels": [
       {"uid": "zigbee:device:1:level", "channelTypeUID": "system:brightness",
        "linkedItems": ["Bulb_Level", "Bulb"]},
       {"uid": "zigbee:device:1:warmth", "channelTypeUID": "system:color-temperature",
        "linkedItems": ["Bulb_Warmth"]}]},
    {"UID": "acme:sensor:2", "properties": {"vendor": "ACME", "serialNumber": "M-42"},
     "channels": [{"uid": "acme:sensor:2:motion", "linkedItems": ["Motion"]}]}
  ]
  `

pub const items = `
  [
    {"name": "Bulb", "label": "Bulb 3", "type": "Switch", "groupNames": ["Lights"]},
    {"name": "Bulb_Level", "type": "Dimmer", "groupNames": []},
    {"name": "Bulb_Warmth", "type": "Dimmer", "groupNames": []},
    {"name": "Porch", "label": "", "type": "Color", "groupNames": ["Lights", "Gone"]},
    {"name": "Motion", "type": "Switch", "stateDescription": {"readOnly": true}},
    {"name": "Warmth", "type": "Number:Temperature"},
    {"name": "Lights", "label": "All lights", "type": "Group"}
  ]
  `
