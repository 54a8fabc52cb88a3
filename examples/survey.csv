type,name,label,hint,required,relevant
today,today,,,,
select_one yes_no,consent,May we ask you some questions about your household?,,yes,
begin_group,household,Household,,,${consent} = 'yes'
integer,children,How many children under five live here?,Count those who slept here last night.,yes,
select_one yes_no,diarrhea,Has any of the ${children} had diarrhea in the last two weeks?,,yes,${children} > 0
end_group,,,,,
begin_group,water,Water,,,${consent} = 'yes'
select_one source,source,Where do you get most of your drinking water?,,yes,
decimal,distance,"How far away is it, in kilometers?",,no,${source} != 'piped'
select_one yes_no,safe,Do you feel safe on the way there?,,yes,${distance} > 0.5
select_one yes_no,treats,Do you treat the water before your children drink it?,,yes,${diarrhea} = 'yes' and (${source} = 'well' or ${source} = 'river')
select_multiple need,needs,What does your household need most?,,no,
integer,cans,How many water cans do you have?,,yes,"selected(${needs}, 'cans')"
text,other_need,What else do you need?,,yes,"selected(${needs}, 'other')"
end_group,,,,,
text,refusal,Why did the household decline?,,no,${consent} = 'no'
note,thanks,Thank you for your time.,,,
