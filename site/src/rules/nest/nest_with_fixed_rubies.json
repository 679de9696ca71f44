{"beetles":[{"id":4,"name":"Rover","design":{"train":{"shell":"scarab","wheels":[{"teeth":8,"pegs":[{"tooth":2,"side":"right"},{"tooth":5,"side":"right"},{"tooth":6,"side":"right"}]},{"teeth":20,"pegs":[{"tooth":3,"side":"right"},{"tooth":8,"side":"right"},{"tooth":13,"side":"left"},{"tooth":18,"side":"left"}]},{"teeth":15,"pegs":[{"tooth":9,"side":"left"}]},{"teeth":22,"pegs":[{"tooth":5,"side":"right"},{"tooth":16,"side":"right"}]}],"seats":[{"x":0,"y":-254,"teeth":10},{"x":54,"y":-182,"teeth":8},{"x":-30,"y":-70,"teeth":20},{"x":110,"y":35,"teeth":15},{"x":-1,"y":183,"teeth":22}]},"swivel":4,"hue":85},"origin":"founder","generation":1,"motor":{"ticks":200,"spring":4100,"oil":9900},"feats":[]},{"id":6,"name":"Cricket","design":{"train":{"shell":"ladybird","wheels":[{"teeth":6,"pegs":[{"tooth":1,"side":"right"},{"tooth":4,"side":"right"}]},{"teeth":18,"pegs":[{"tooth":18,"side":"right"}]},{"teeth":12,"pegs":[{"tooth":6,"side":"right"}]},{"teeth":10,"pegs":[{"tooth":2,"side":"right"},{"tooth":8,"side":"right"}]}],"seats":[{"x":0,"y":-219,"teeth":10},{"x":48,"y":-155,"teeth":6},{"x":-24,"y":-59,"teeth":18},{"x":66,"y":61,"teeth":12},{"x":0,"y":149,"teeth":10}]},"swivel":5,"hue":61},"origin":{"bred":["Filigree","Tock"]},"generation":2,"motor":{"ticks":100,"spring":5900,"oil":11900},"feats":[{"habit":{"walks":"star"},"tick":214},{"habit":"wallflower","tick":60}]}],"clutch":{"mother":"Filigree","father":"Tock","generation":2,"hatchlings":[{"name":"Cricket","young":{"design":{"train":{"shell":"ladybird","wheels":[{"teeth":6,"pegs":[{"tooth":1,"side":"right"},{"tooth":4,"side":"right"}]},{"teeth":18,"pegs":[{"tooth":18,"side":"right"}]},{"teeth":12,"pegs":[{"tooth":6,"side":"right"}]},{"teeth":10,"pegs":[{"tooth":2,"side":"right"},{"tooth":8,"side":"right"}]}],"seats":[{"x":0,"y":-219,"teeth":10},{"x":48,"y":-155,"teeth":6},{"x":-24,"y":-59,"teeth":18},{"x":66,"y":61,"teeth":12},{"x":0,"y":149,"teeth":10}]},"swivel":5,"hue":61},"mixture":{"wheels":[{"parent":"father","job":"step"},{"parent":"father","job":"turn"},{"parent":"father","job":"blink"},{"parent":"mother","job":"step"}],"swivel":"mother","shell":"father"}},"kept_as":6}],"misfits":0},"specimens":[{"habit":"wallflower","name":"Cricket","design":{"train":{"shell":"ladybird","wheels":[{"teeth":6,"pegs":[{"tooth":1,"side":"right"},{"tooth":4,"side":"right"}]},{"teeth":18,"pegs":[{"tooth":18,"side":"right"}]},{"teeth":12,"pegs":[{"tooth":6,"side":"right"}]},{"teeth":10,"pegs":[{"tooth":2,"side":"right"},{"tooth":8,"side":"right"}]}],"seats":[{"x":0,"y":-219,"teeth":10},{"x":48,"y":-155,"teeth":6},{"x":-24,"y":-59,"teeth":18},{"x":66,"y":61,"teeth":12},{"x":0,"y":149,"teeth":10}]},"swivel":5,"hue":61}}],"next_id":7}
