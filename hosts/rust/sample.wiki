== Frost Blade == __NOTOC__
<!-- Keep the {{infobox}} first. -->
{{Infobox weapon | damage = 12.5 | rarity = {{#if: {{{rare|}}} | épique | common }}
 | on hit = <lua>apply({{"frost", 3}})</lua> }}

{|
| The '''[[Frost Blade|blade]] is ''very'' cold'''.
|}
* It drops from the second boss.

<syntaxhighlight line lang="lua">
--[==[ This comment holds ]] and goes on.
]==]
local help = "End a sample with </syntaxhighlight>\n"
if target.health < 0x10 then return [[shattered]] end
</syntaxhighlight>

````ini
[blade] ; the defaults
/* disabled /* for now */ glow = true */
title = "The {{PAGENAME}} of winter"
on_equip = lua: if cold then chill(2) end -- a hook
lore = <<END
```
Forged in 1021.
END
enabled = true
````

<script>let tip = "a browser stops at </script> and this is wiki text again.
<nowiki>{{not a template}}</nowiki>
