consent,children,diarrhea,source,distance,safe,treats,needs,cans,other_need,refusal
yes,2,yes,river,1.5,no,no,soap cans,1,,
yes,0,,piped,,,,other,,Blankets,
no,,,,,,,,,,Too busy
