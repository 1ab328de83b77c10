{
  "deps/extra/data_table/data_table.Say.table_ascending: {column}, ascending": "{column}, crescente",
  "deps/extra/data_table/data_table.Say.table_blank: (blank)": "(em branco)",
  "deps/extra/data_table/data_table.Say.table_clear_filters: Clear filters": "Limpar filtros",
  "deps/extra/data_table/data_table.Say.table_clear_selection: Clear selection": "Limpar seleção",
  "deps/extra/data_table/data_table.Say.table_columns: Columns": "Colunas",
  "deps/extra/data_table/data_table.Say.table_descending: {column}, descending": "{column}, decrescente",
  "deps/extra/data_table/data_table.Say.table_filter: Filter by {column}": "Filtrar por {column}",
  "deps/extra/data_table/data_table.Say.table_filter_in_use: Filter by {column} ({count, number})": "Filtrar por {column} ({count, number})",
  "deps/extra/data_table/data_table.Say.table_loading: Loading…": "Carregando…",
  "deps/extra/data_table/data_table.Say.table_no: No": "Não",
  "deps/extra/data_table/data_table.Say.table_no_matches: No results": "Nenhum resultado",
  "deps/extra/data_table/data_table.Say.table_no_matches_hint: Try other words, or fewer filters.": "Tente outras palavras ou menos filtros.",
  "deps/extra/data_table/data_table.Say.table_no_rows: Nothing here yet": "Ainda não há nada aqui",
  "deps/extra/data_table/data_table.Say.table_number: {n, number}": "{n, number}",
  "deps/extra/data_table/data_table.Say.table_page_size: Rows per page": "Linhas por página",
  "deps/extra/data_table/data_table.Say.table_reset: Reset": "Redefinir",
  "deps/extra/data_table/data_table.Say.table_resize: Resize {column}": "Redimensionar {column}",
  "deps/extra/data_table/data_table.Say.table_search: Search": "Buscar",
  "deps/extra/data_table/data_table.Say.table_select_all: Select all {total, number}": "Selecionar todas as {total, number}",
  "deps/extra/data_table/data_table.Say.table_select_page: Select all rows shown": "Selecionar as linhas exibidas",
  "deps/extra/data_table/data_table.Say.table_select_row: Select {row}": "Selecionar {row}",
  "deps/extra/data_table/data_table.Say.table_selected: {count, number} of {total, number} selected": "{count, number} de {total, number} selecionadas",
  "deps/extra/data_table/data_table.Say.table_showing: {first, number}–{last, number} of {total, number}": "{first, number}–{last, number} de {total, number}",
  "deps/extra/data_table/data_table.Say.table_sort: Sort by": "Ordenar por",
  "deps/extra/data_table/data_table.Say.table_sort_rank: {column}, sort {rank, number}": "{column}, ordem {rank, number}",
  "deps/extra/data_table/data_table.Say.table_unsorted: Default order": "Ordem padrão",
  "deps/extra/data_table/data_table.Say.table_yes: Yes": "Sim",
  "deps/extra/data_table/pagination.Say.pagination_next: Next page": "Próxima página",
  "deps/extra/data_table/pagination.Say.pagination_number: {page, number}": "{page, number}",
  "deps/extra/data_table/pagination.Say.pagination_page: Page {page, number}": "Página {page, number}",
  "deps/extra/data_table/pagination.Say.pagination_pages: Pages": "Páginas",
  "deps/extra/data_table/pagination.Say.pagination_previous: Previous page": "Página anterior",
  "deps/extra/sortable/sortable.Say.sortable_canceled: Canceled. {row} is back at {at} of {count} in {list}.": "Cancelado. {row} voltou à posição {at} de {count} em {list}.",
  "deps/extra/sortable/sortable.Say.sortable_dropped: Dropped {row}, {at} of {count} in {list}.": "Você soltou {row}, {at} de {count} em {list}.",
  "deps/extra/sortable/sortable.Say.sortable_gone: {row} is no longer in {list}.": "{row} não está mais em {list}.",
  "deps/extra/sortable/sortable.Say.sortable_handle: Move {row}": "Mover {row}",
  "deps/extra/sortable/sortable.Say.sortable_lifted: Picked up {row}, {at} of {count} in {list}. The arrow keys move it, Space drops it, and Escape cancels.": "Você pegou {row}, {at} de {count} em {list}. As setas movem, Espaço solta e Esc cancela.",
  "deps/extra/sortable/sortable.Say.sortable_moved: {row} is {at} of {count} in {list}.": "{row} está na posição {at} de {count} em {list}.",
  "document: Partilha": "Partilha",
  "site/src/account_screen.Say.change: Change password": "Alterar a senha",
  "site/src/account_screen.Say.changed: Your password has been changed.": "Sua senha foi alterada.",
  "site/src/account_screen.Say.new_password: New password": "Nova senha",
  "site/src/account_screen.Say.old_password: Current password": "Senha atual",
  "site/src/account_screen.Say.title: Your account": "Sua conta",
  "site/src/app.Say.go_home: Go to the budget": "Ir para o orçamento",
  "site/src/coordinators/delegates_panel.Say.choose: Choose": "Escolher",
  "site/src/coordinators/delegates_panel.Say.choose_for: Choose a delegate for {place}": "Escolher o delegado de {place}",
  "site/src/coordinators/delegates_panel.Say.disabled: Account disabled": "Conta desativada",
  "site/src/coordinators/delegates_panel.Say.empty: Add the districts first, and then give each one a delegate.": "Adicione as regiões primeiro e depois indique o delegado de cada uma.",
  "site/src/coordinators/delegates_panel.Say.existing: Someone with an account": "Alguém que já tem conta",
  "site/src/coordinators/delegates_panel.Say.invite: Invite and appoint": "Convidar e nomear",
  "site/src/coordinators/delegates_panel.Say.invited: Invitation not accepted yet": "Convite ainda não aceito",
  "site/src/coordinators/delegates_panel.Say.nobody: No delegate": "Sem delegado",
  "site/src/coordinators/delegates_panel.Say.someone_new: Or invite someone new": "Ou convide outra pessoa",
  "site/src/coordinators/delegates_panel.Say.their_email: Their email": "E-mail da pessoa",
  "site/src/coordinators/delegates_panel.Say.their_name: Their name": "Nome da pessoa",
  "site/src/coordinators/delegates_panel.Say.title: The delegate of {place}": "Quem representa {place}",
  "site/src/coordinators/dialog_footer.Say.cancel: Cancel": "Cancelar",
  "site/src/coordinators/dialog_footer.Say.save: Save": "Salvar",
  "site/src/coordinators/district_forms.Say.ask_remove: Remove {name} and its grades?": "Remover {name} e suas notas?",
  "site/src/coordinators/district_forms.Say.district_name: Name": "Nome",
  "site/src/coordinators/district_forms.Say.edit_title: Edit the district": "Editar a região",
  "site/src/coordinators/district_forms.Say.new_title: New district": "Nova região",
  "site/src/coordinators/district_forms.Say.remove: Remove it": "Remover a região",
  "site/src/coordinators/district_forms.Say.residents: Number of residents": "Número de moradores",
  "site/src/coordinators/district_forms.Say.yes: Remove": "Remover",
  "site/src/coordinators/figure_upload.Say.again: Preview again": "Gerar nova prévia",
  "site/src/coordinators/figure_upload.Say.close: Close": "Fechar",
  "site/src/coordinators/figure_upload.Say.confirm: Confirm and save": "Confirmar e salvar",
  "site/src/coordinators/figure_upload.Say.title: Preview of {file}": "Prévia de {file}",
  "site/src/coordinators/figure_upload.Say.unreadable: That file couldn't be read. Choose it again.": "Não foi possível ler esse arquivo. Escolha-o de novo.",
  "site/src/coordinators/figure_upload.Say.upload: Upload figures": "Enviar dados",
  "site/src/coordinators/grades_panel.Say.add: Add a district": "Adicionar região",
  "site/src/coordinators/grades_panel.Say.change: Edit {name}": "Editar {name}",
  "site/src/coordinators/grades_panel.Say.empty: Add the city's districts, and then grade each one.": "Adicione as regiões da cidade e depois dê as notas de cada uma.",
  "site/src/coordinators/grades_panel.Say.figure_of: {theme} figure of {place}": "Dado de {theme} em {place}",
  "site/src/coordinators/grades_panel.Say.figures_help: Under a theme's scale, type the figure and the grade follows. It's from 0 to a billion, with at most two decimals and no thousands separators.": "Em um tema com escala, digite o dado e a nota acompanha. Ele vai de 0 a um bilhão, com até duas casas decimais e sem separador de milhar.",
  "site/src/coordinators/grades_panel.Say.progress: {count, plural, one {# district} other {# districts}}, {missing, plural, =0 {no grades} one {# grade} other {# grades}} missing": "{count, plural, =0 {Nenhuma região} one {# região} other {# regiões}}, {missing, plural, =0 {nenhuma nota} one {# nota} other {# notas}} faltando",
  "site/src/coordinators/manage_screen.Say.delegates: Delegates": "Delegados",
  "site/src/coordinators/manage_screen.Say.first_help: You'll enter the themes and their pots, grade the districts, and then open ranking to the delegates.": "Você vai informar os temas e suas verbas, dar notas às regiões e depois abrir a priorização aos delegados.",
  "site/src/coordinators/manage_screen.Say.first_title: Start the first budget": "Comece o primeiro orçamento",
  "site/src/coordinators/manage_screen.Say.grades: Districts and grades": "Regiões e notas",
  "site/src/coordinators/manage_screen.Say.page_title: Coordinate": "Coordenar",
  "site/src/coordinators/manage_screen.Say.scales: Scales": "Escalas",
  "site/src/coordinators/manage_screen.Say.themes: Themes and pots": "Temas e verbas",
  "site/src/coordinators/manage_screen.Say.title: Coordinate the {year} budget": "Coordenar o orçamento de {year}",
  "site/src/coordinators/next_step.Say.ask_discard: Discard this draft, with all of its pots and grades?": "Descartar este rascunho, com todas as suas verbas e notas?",
  "site/src/coordinators/next_step.Say.ask_open: Open ranking?": "Abrir a priorização?",
  "site/src/coordinators/next_step.Say.deadline: Deadline for rankings": "Prazo para as prioridades",
  "site/src/coordinators/next_step.Say.discard: Discard this draft": "Descartar este rascunho",
  "site/src/coordinators/next_step.Say.done_help: When it's time, start the next budget. It begins as a copy of this one's districts, themes, pots, scales, grades and delegates, but needs fresh figures for each theme that has a scale.": "Quando chegar a hora, comece o próximo orçamento. Ele parte de uma cópia das regiões, temas, verbas, escalas, notas e delegados deste, mas precisa de dados novos para cada tema com escala.",
  "site/src/coordinators/next_step.Say.done_title: The results are published": "O resultado está publicado",
  "site/src/coordinators/next_step.Say.grades_to_go: {count, plural, one {# grade is} other {# grades are}} still to be entered.": "Ainda {count, plural, one {falta # nota} other {faltam # notas}}.",
  "site/src/coordinators/next_step.Say.lock: Lock the grades": "Travar as notas",
  "site/src/coordinators/next_step.Say.lock_help: Residents can already see this draft. Locking fixes the districts, themes, pots and grades, so that every assembly knows them before it ranks.": "Os moradores já podem ver este rascunho. Travar fixa regiões, temas, verbas e notas, para que toda assembleia os conheça antes de priorizar.",
  "site/src/coordinators/next_step.Say.lock_title: Enter the pots and grades, and then lock them": "Informe as verbas e as notas, e depois trave tudo",
  "site/src/coordinators/next_step.Say.minimum: The deadline has to be at least 72 hours away.": "O prazo precisa ser de pelo menos 72 horas.",
  "site/src/coordinators/next_step.Say.nothing_to_lock: Add a theme and a district first.": "Adicione primeiro um tema e uma região.",
  "site/src/coordinators/next_step.Say.open: Open ranking": "Abrir a priorização",
  "site/src/coordinators/next_step.Say.open_detail: The grades and pots can never be changed again. Delegates will have until {time}.": "As notas e as verbas nunca mais poderão ser alteradas. Os delegados terão até {time}.",
  "site/src/coordinators/next_step.Say.open_help: If someone finds a mistake before then, you can still unlock them.": "Se alguém achar um erro antes disso, você ainda pode destravá-las.",
  "site/src/coordinators/next_step.Say.open_title: Open ranking when the grades have been checked": "Abra a priorização quando as notas tiverem sido conferidas",
  "site/src/coordinators/next_step.Say.shut_out: The delegate's account is disabled for {places}.": "A conta do delegado está desativada para {places}.",
  "site/src/coordinators/next_step.Say.start: Start the budget": "Começar o orçamento",
  "site/src/coordinators/next_step.Say.unlock: Unlock the grades": "Destravar as notas",
  "site/src/coordinators/next_step.Say.vacant: There's no delegate yet for {places}.": "Ainda não há delegado para {places}.",
  "site/src/coordinators/next_step.Say.year: Budget year": "Ano do orçamento",
  "site/src/coordinators/next_step.Say.yes_discard: Discard": "Descartar",
  "site/src/coordinators/next_step.Say.yes_open: Open it": "Abrir",
  "site/src/coordinators/publish_step.Say.all_in: Every district has sent its ranking.": "Todas as regiões enviaram suas prioridades.",
  "site/src/coordinators/publish_step.Say.ask_publish: Publish the results?": "Publicar o resultado?",
  "site/src/coordinators/publish_step.Say.awaited: No ranking has come from {places}.": "Não chegaram as prioridades de {places}.",
  "site/src/coordinators/publish_step.Say.closed: Ranking closed on {time}": "A priorização terminou em {time}",
  "site/src/coordinators/publish_step.Say.extend: Extend": "Prorrogar",
  "site/src/coordinators/publish_step.Say.held: After a handover there are 72 hours to object, so you can't publish until {time}.": "Depois de uma troca de delegado, há 72 horas para contestação. Por isso, você só pode publicar a partir de {time}.",
  "site/src/coordinators/publish_step.Say.is_final: This ends ranking and divides the pots. It can't be undone.": "Isso encerra a priorização e divide as verbas. Não pode ser desfeito.",
  "site/src/coordinators/publish_step.Say.left_out: No money will go to {places}. This can't be undone.": "Nenhum dinheiro irá para {places}. Isso não pode ser desfeito.",
  "site/src/coordinators/publish_step.Say.new_deadline: Later deadline": "Novo prazo",
  "site/src/coordinators/publish_step.Say.not_yet: You can publish after the deadline, or once every district has sent its ranking.": "Você pode publicar depois do prazo, ou quando todas as regiões tiverem enviado suas prioridades.",
  "site/src/coordinators/publish_step.Say.open_until: Ranking is open until {time}": "A priorização está aberta até {time}",
  "site/src/coordinators/publish_step.Say.publish: Publish the results": "Publicar o resultado",
  "site/src/coordinators/publish_step.Say.yes: Publish": "Publicar",
  "site/src/coordinators/scale_forms.Say.add_detail: The grades that were chosen by hand there will be dropped. Each will come from the district's figure, and be missing until there is one.": "As notas escolhidas à mão ali serão descartadas. Cada uma virá do dado da região e ficará faltando enquanto não houver um.",
  "site/src/coordinators/scale_forms.Say.ask_add: Grade {name} by this scale?": "Dar as notas de {name} por esta escala?",
  "site/src/coordinators/scale_forms.Say.cuts_hint: Go from the lowest to the highest, and leave out the thousands separators, as in 25000 or 0.5.": "Vá do menor para o maior, sem separador de milhar, como em 25000 ou 0,5.",
  "site/src/coordinators/scale_forms.Say.direction: More need is shown by": "Mais carência é indicada por",
  "site/src/coordinators/scale_forms.Say.first: First cut": "Primeiro corte",
  "site/src/coordinators/scale_forms.Say.higher: Higher figures": "Valores mais altos",
  "site/src/coordinators/scale_forms.Say.lower: Lower figures": "Valores mais baixos",
  "site/src/coordinators/scale_forms.Say.measure: What's measured": "O que é medido",
  "site/src/coordinators/scale_forms.Say.second: Second cut": "Segundo corte",
  "site/src/coordinators/scale_forms.Say.source: Source": "Fonte",
  "site/src/coordinators/scale_forms.Say.third: Third cut": "Terceiro corte",
  "site/src/coordinators/scale_forms.Say.title: The scale for {name}": "A escala de {name}",
  "site/src/coordinators/scale_forms.Say.yes: Add the scale": "Adicionar a escala",
  "site/src/coordinators/scales_panel.Say.add: Add a scale": "Adicionar escala",
  "site/src/coordinators/scales_panel.Say.add_for: Add a scale for {name}": "Adicionar escala para {name}",
  "site/src/coordinators/scales_panel.Say.ask_remove: Remove the scale for {name}?": "Remover a escala de {name}?",
  "site/src/coordinators/scales_panel.Say.by_hand: No scale, so its grades are chosen by hand.": "Sem escala, por isso as notas são escolhidas à mão.",
  "site/src/coordinators/scales_panel.Say.change: Edit the scale for {name}": "Editar a escala de {name}",
  "site/src/coordinators/scales_panel.Say.figures_go: Its grades stay, as if they had been chosen by hand, but every district's figure for it is dropped.": "As notas ficam, como se tivessem sido escolhidas à mão, mas os dados de todas as regiões para esse tema são descartados.",
  "site/src/coordinators/scales_panel.Say.grades_stay: Its grades stay, as if they had been chosen by hand.": "As notas ficam, como se tivessem sido escolhidas à mão.",
  "site/src/coordinators/scales_panel.Say.help: A scale works the grades out from published figures, and residents are shown how. Type or upload the figures with the districts.": "Uma escala calcula as notas a partir de dados publicados, e os moradores veem como. Digite ou envie os dados junto às regiões.",
  "site/src/coordinators/scales_panel.Say.population: Population": "População",
  "site/src/coordinators/scales_panel.Say.remove: Remove the scale for {name}": "Remover a escala de {name}",
  "site/src/coordinators/scales_panel.Say.residents: Number of residents": "Número de moradores",
  "site/src/coordinators/scales_panel.Say.summary: {measure} · Source: {source}": "{measure} · Fonte: {source}",
  "site/src/coordinators/scales_panel.Say.yes: Remove": "Remover",
  "site/src/coordinators/theme_forms.Say.culture: Culture": "Cultura",
  "site/src/coordinators/theme_forms.Say.edit_title: Edit the theme": "Editar o tema",
  "site/src/coordinators/theme_forms.Say.health: Health": "Saúde",
  "site/src/coordinators/theme_forms.Say.homes: Homes": "Moradia",
  "site/src/coordinators/theme_forms.Say.icon: Icon and color": "Ícone e cor",
  "site/src/coordinators/theme_forms.Say.lighting: Lighting": "Iluminação",
  "site/src/coordinators/theme_forms.Say.new_title: New theme": "Novo tema",
  "site/src/coordinators/theme_forms.Say.other: Other": "Outro",
  "site/src/coordinators/theme_forms.Say.parks: Parks": "Praças",
  "site/src/coordinators/theme_forms.Say.pot: Pot, in reais": "Verba, em reais",
  "site/src/coordinators/theme_forms.Say.pot_hint: Leave out the thousands separators, as in 1500000.00.": "Escreva sem os pontos de milhar, como em 1500000,00.",
  "site/src/coordinators/theme_forms.Say.roads: Roads": "Ruas",
  "site/src/coordinators/theme_forms.Say.schools: Schools": "Escolas",
  "site/src/coordinators/theme_forms.Say.theme_name: Name": "Nome",
  "site/src/coordinators/theme_forms.Say.transport: Transport": "Transporte",
  "site/src/coordinators/theme_forms.Say.water: Water": "Água",
  "site/src/coordinators/themes_panel.Say.add: Add a theme": "Adicionar tema",
  "site/src/coordinators/themes_panel.Say.ask_remove: Remove {name}?": "Remover {name}?",
  "site/src/coordinators/themes_panel.Say.change: Edit {name}": "Editar {name}",
  "site/src/coordinators/themes_panel.Say.empty: Add the themes that assemblies can rank, such as paving, drainage or housing.": "Adicione os temas que as assembleias podem priorizar, como pavimentação, drenagem ou habitação.",
  "site/src/coordinators/themes_panel.Say.remove: Remove {name}": "Remover {name}",
  "site/src/coordinators/themes_panel.Say.remove_detail: Its pot goes too, and so does every district's grade for it.": "A verba também sai, assim como a nota de cada região nesse tema.",
  "site/src/coordinators/themes_panel.Say.total: {count, plural, one {# theme} other {# themes}}, with {sum} in all": "{count, plural, =0 {Nenhum tema} one {# tema} other {# temas}}, com {sum} ao todo",
  "site/src/coordinators/themes_panel.Say.yes: Remove": "Remover",
  "site/src/coordinators/upload_changes.Say.added: {count, plural, one {New district} other {# new districts}}: {names}": "{count, plural, one {Região nova} other {# regiões novas}}: {names}",
  "site/src/coordinators/upload_changes.Say.changes: Changes": "Mudanças",
  "site/src/coordinators/upload_changes.Say.figure: Figure": "Dado",
  "site/src/coordinators/upload_changes.Say.grade: Grade": "Nota",
  "site/src/coordinators/upload_changes.Say.no_change: This file would change nothing.": "Este arquivo não mudaria nada.",
  "site/src/coordinators/upload_changes.Say.population: Population": "População",
  "site/src/coordinators/upload_changes.Say.same: {grade} (no change)": "{grade} (não muda)",
  "site/src/coordinators/upload_changes.Say.subject: Graded for": "Critério",
  "site/src/coordinators/upload_changes.Say.summary: {count, plural, one {# figure} other {# figures}} would change. Nothing is saved until you confirm.": "{count, plural, one {# dado mudaria} other {# dados mudariam}}. Nada é salvo até você confirmar.",
  "site/src/coordinators/upload_faults.Say.at_cell: Row {row}, column {column}:": "Linha {row}, coluna {column}:",
  "site/src/coordinators/upload_faults.Say.at_row: Row {row}:": "Linha {row}:",
  "site/src/coordinators/upload_faults.Say.bad_figure: Write a number from 0 to a billion, with a comma before at most two decimals, such as 12,5 or 1.500.": "Escreva um número de 0 a um bilhão, com vírgula antes de até duas casas decimais, como 12,5 ou 1.500.",
  "site/src/coordinators/upload_faults.Say.bad_name: A district needs a name of up to 60 characters.": "Uma região precisa de um nome de até 60 caracteres.",
  "site/src/coordinators/upload_faults.Say.bad_quotes: A quotation mark or a line break is out of place, so the rest of the file can't be read.": "Há aspas ou uma quebra de linha fora do lugar, por isso o resto do arquivo não pode ser lido.",
  "site/src/coordinators/upload_faults.Say.bad_residents: Write a whole number from 1 up, such as 1500 or 1.500.": "Escreva um número inteiro a partir de 1, como 1500 ou 1.500.",
  "site/src/coordinators/upload_faults.Say.cut_short: Only the first {count, plural, one {fault is} other {# faults are}} listed.": "{count, plural, one {Só o primeiro erro está listado} other {Só os # primeiros erros estão listados}}.",
  "site/src/coordinators/upload_faults.Say.needs_residents: A new district needs its number of residents.": "Uma região nova precisa do número de moradores.",
  "site/src/coordinators/upload_faults.Say.refused: This file was refused, and nothing has changed. Correct it, and upload it again.": "Este arquivo foi recusado, e nada mudou. Corrija-o e envie de novo.",
  "site/src/coordinators/upload_faults.Say.repeated_column: This column is repeated.": "Esta coluna está repetida.",
  "site/src/coordinators/upload_faults.Say.repeated_district: This district is repeated.": "Esta região está repetida.",
  "site/src/coordinators/upload_faults.Say.too_large: The file is over 1 MB.": "O arquivo tem mais de 1 MB.",
  "site/src/coordinators/upload_faults.Say.too_many: The file has over {most, plural, one {# district} other {# districts}}.": "O arquivo tem mais de {most, plural, one {# região} other {# regiões}}.",
  "site/src/coordinators/upload_faults.Say.unknown_column: This isn't a theme that has a scale.": "Este não é um tema com escala.",
  "site/src/coordinators/upload_faults.Say.wrong_header: The first two columns have to be Região and Moradores. Save the file as CSV, with semicolons.": "As duas primeiras colunas precisam ser Região e Moradores. Salve o arquivo como CSV, com ponto e vírgula.",
  "site/src/coordinators/upload_faults.Say.wrong_length: This row doesn't have as many cells as the header.": "Esta linha não tem o mesmo número de células que o cabeçalho.",
  "site/src/delegates/ranking_form.Say.add: Add": "Adicionar",
  "site/src/delegates/ranking_form.Say.add_theme: Add {name}": "Adicionar {name}",
  "site/src/delegates/ranking_form.Say.attendance: People at the assembly (optional)": "Pessoas na assembleia (opcional)",
  "site/src/delegates/ranking_form.Say.changed: Your changes haven't been sent": "Suas alterações não foram enviadas",
  "site/src/delegates/ranking_form.Say.chosen: Your assembly's priorities": "As prioridades da sua assembleia",
  "site/src/delegates/ranking_form.Say.empty: Add the theme that your assembly put first.": "Adicione o tema que sua assembleia pôs em primeiro lugar.",
  "site/src/delegates/ranking_form.Say.how: Choose up to four, and drag the most wanted to the top. Your district shares only the pots that it ranks.": "Escolha até quatro e arraste a mais importante para o topo. Sua região só participa das verbas que priorizar.",
  "site/src/delegates/ranking_form.Say.not_sent: Not sent yet": "Ainda não enviadas",
  "site/src/delegates/ranking_form.Say.note: A note for residents (optional)": "Um recado para os moradores (opcional)",
  "site/src/delegates/ranking_form.Say.offer: {pot} · your shortage grade is {grade}": "{pot} · sua nota de carência é {grade}",
  "site/src/delegates/ranking_form.Say.on_offer: Themes to choose from": "Temas para escolher",
  "site/src/delegates/ranking_form.Say.remove: Remove {name}": "Remover {name}",
  "site/src/delegates/ranking_form.Say.sealed: No other district or coordinator can see this until the results are published. Then everyone can.": "Nem as outras regiões nem a coordenação veem isto antes da publicação do resultado. Depois, todos podem ver.",
  "site/src/delegates/ranking_form.Say.send: Send the ranking": "Enviar as prioridades",
  "site/src/delegates/ranking_form.Say.sent: Sent": "Enviadas",
  "site/src/delegates/ranking_screen.Say.closed: Ranking closed on {time}.": "A priorização terminou em {time}.",
  "site/src/delegates/ranking_screen.Say.inherited: Another account sent this district's ranking on {time}. You can't see it until the results are published.": "Outra conta enviou as prioridades desta região em {time}. Você só poderá vê-las depois da publicação do resultado.",
  "site/src/delegates/ranking_screen.Say.no_district: You aren't a district's delegate. A coordinator can appoint you.": "Você não representa nenhuma região. A coordenação pode nomear você.",
  "site/src/delegates/ranking_screen.Say.none_sent: Your district didn't send a ranking.": "Sua região não enviou prioridades.",
  "site/src/delegates/ranking_screen.Say.not_open: Ranking hasn't opened yet.": "A priorização ainda não foi aberta.",
  "site/src/delegates/ranking_screen.Say.open: Send your assembly's ranking by {time}. Results may be published sooner, once every district has sent one.": "Envie as prioridades da sua assembleia até {time}. O resultado pode sair antes, quando todas as regiões tiverem enviado as suas.",
  "site/src/delegates/ranking_screen.Say.page_title: Our ranking": "Prioridades",
  "site/src/delegates/ranking_screen.Say.published: The results have been published.": "O resultado foi publicado.",
  "site/src/delegates/ranking_screen.Say.replace_it: It counts until you send your own, which replaces all of it.": "Elas valem até você enviar as suas, que as substituem por inteiro.",
  "site/src/delegates/ranking_screen.Say.see_amount: See your district's amount": "Ver o valor da sua região",
  "site/src/delegates/ranking_screen.Say.see_grades: See the pots and grades": "Ver as verbas e as notas",
  "site/src/delegates/ranking_screen.Say.title: {place}: priorities for {year}": "{place}: prioridades para {year}",
  "site/src/demand_line.Say.not_on_offer: Not on offer in {year}.": "Este tema não era uma opção em {year}.",
  "site/src/demand_line.Say.ranked: In {year}, ranked by {count} of {senders, plural, one {# district} other {# districts}}, and put first by {first, plural, =0 {none} other {#}}.": "Em {year}, {count} de {senders, plural, one {# região} other {# regiões}} {count, plural, one {priorizou} other {priorizaram}} este tema, e {first, plural, =0 {nenhuma o pôs} one {# o pôs} other {# o puseram}} em primeiro lugar.",
  "site/src/demand_line.Say.unranked: In {year}, ranked by none of {senders, plural, one {# district} other {# districts}}.": "Em {year}, {senders, plural, one {0 de # região} other {nenhuma das # regiões}} priorizou este tema.",
  "site/src/figures_link.Say.download: Download the figures": "Baixar os dados",
  "site/src/grade_table.Say.district: District": "Região",
  "site/src/grade_table.Say.grades: Grades": "Notas",
  "site/src/grade_table.Say.missing: Not graded yet": "Ainda sem nota",
  "site/src/grade_table.Say.population: Population": "População",
  "site/src/grade_table.Say.population_of: Population grade of {place}": "Nota de população de {place}",
  "site/src/grade_table.Say.residents: Residents": "Moradores",
  "site/src/grade_table.Say.scale: Grades run from 1 to 4. A 4 means the most people or, under a theme, the worst shortage of that service.": "As notas vão de 1 a 4. O 4 indica a maior população ou, em um tema, a maior carência daquele serviço.",
  "site/src/grade_table.Say.shortage_of: {theme} grade of {place}": "Nota de {place} em {theme}",
  "site/src/layout.Say.account: Your account": "Sua conta",
  "site/src/layout.Say.budget: Budget": "Orçamento",
  "site/src/layout.Say.for_delegates: Delegate sign-in": "Área do delegado",
  "site/src/layout.Say.formula: The formula": "A fórmula",
  "site/src/layout.Say.manage: Coordinate": "Coordenar",
  "site/src/layout.Say.people: People": "Pessoas",
  "site/src/layout.Say.ranking: Our ranking": "Prioridades",
  "site/src/layout.Say.sign_in: Sign in again": "Entre de novo",
  "site/src/layout.Say.sign_out: Sign out": "Sair",
  "site/src/people_screen.Say.admin: admin": "administrador",
  "site/src/people_screen.Say.admin_warning: An admin can demote or disable any other admin, including you.": "Um administrador pode rebaixar ou desativar qualquer outro, inclusive você.",
  "site/src/people_screen.Say.coordinator: coordinator": "coordenador",
  "site/src/people_screen.Say.delegate: delegate": "delegado",
  "site/src/people_screen.Say.delete: Delete": "Excluir",
  "site/src/people_screen.Say.disable: Disable": "Desativar",
  "site/src/people_screen.Say.enable: Enable": "Ativar",
  "site/src/people_screen.Say.invite: Invite": "Convidar",
  "site/src/people_screen.Say.invite_title: Invite someone": "Convidar alguém",
  "site/src/people_screen.Say.invited: invited": "convite enviado",
  "site/src/people_screen.Say.make: Make {role}": "Tornar {role}",
  "site/src/people_screen.Say.make_person: Make {email} {role}": "Tornar {email} {role}",
  "site/src/people_screen.Say.their_role: Their role": "Função",
  "site/src/people_screen.Say.title: People": "Pessoas",
  "site/src/points_sum.Say.points: points": "pontos",
  "site/src/points_sum.Say.population: population": "população",
  "site/src/points_sum.Say.ranking: ranking": "prioridade",
  "site/src/points_sum.Say.shortage: shortage": "carência",
  "site/src/reset_screens.Say.back: Back": "Voltar",
  "site/src/reset_screens.Say.choose: Choose a password": "Escolha uma senha",
  "site/src/reset_screens.Say.email: Email": "E-mail",
  "site/src/reset_screens.Say.forgot: Forgot your password?": "Esqueceu a senha?",
  "site/src/reset_screens.Say.is_set: Your password has been set.": "Sua senha foi definida.",
  "site/src/reset_screens.Say.new_link: Get a new link": "Pedir outro link",
  "site/src/reset_screens.Say.password: Password": "Senha",
  "site/src/reset_screens.Say.send: Send a link": "Enviar um link",
  "site/src/reset_screens.Say.sent: If that address has an account, a link is on its way. We send at most one every ten minutes. If your invitation has expired, ask to be invited again.": "Se esse endereço tiver uma conta, o link está a caminho. Enviamos no máximo um a cada dez minutos. Se o seu convite venceu, peça outro.",
  "site/src/reset_screens.Say.set: Set password": "Definir a senha",
  "site/src/reset_screens.Say.sign_in: Sign in with it": "Entrar com ela",
  "site/src/residents/budget_lists.Say.districts: Districts": "Regiões",
  "site/src/residents/budget_lists.Say.find: Find your district": "Encontre sua região",
  "site/src/residents/budget_lists.Say.no_districts: No districts have been added yet.": "Nenhuma região foi adicionada ainda.",
  "site/src/residents/budget_lists.Say.no_match: No district has that name.": "Nenhuma região tem esse nome.",
  "site/src/residents/budget_lists.Say.no_themes: No themes have been added yet.": "Nenhum tema foi adicionado ainda.",
  "site/src/residents/budget_lists.Say.not_sent: No ranking yet": "Ainda sem prioridades",
  "site/src/residents/budget_lists.Say.pots: Pots": "Verbas",
  "site/src/residents/budget_lists.Say.residents: {count, plural, one {# resident} other {# residents}}": "{count, plural, one {# morador} other {# moradores}}",
  "site/src/residents/budget_lists.Say.sent: Ranking sent": "Prioridades enviadas",
  "site/src/residents/budget_screen.Say.closed: Ranking closed on {time}. The results haven't been published yet.": "A priorização terminou em {time}. O resultado ainda não foi publicado.",
  "site/src/residents/budget_screen.Say.draft: These pots and grades are a draft. They'll be locked before ranking opens.": "Estas verbas e notas são um rascunho. Elas serão travadas antes de a priorização abrir.",
  "site/src/residents/budget_screen.Say.grades: Every district's grades": "As notas de cada região",
  "site/src/residents/budget_screen.Say.have_ranked: Districts that ranked": "Regiões que priorizaram",
  "site/src/residents/budget_screen.Say.held: A coordinator has appointed, removed or disabled a delegate. So that there's time to object, the results can't be published until {time}.": "A coordenação nomeou, retirou ou desativou um delegado. Para que haja tempo de contestar, o resultado só pode ser publicado a partir de {time}.",
  "site/src/residents/budget_screen.Say.idea: Neighborhood assemblies rank what they need most, and a published formula turns that into money for each district.": "As assembleias de bairro escolhem o que mais precisam, e uma fórmula pública transforma isso em dinheiro para cada região.",
  "site/src/residents/budget_screen.Say.in_pots: In the pots": "Total das verbas",
  "site/src/residents/budget_screen.Say.locked: The pots and grades are locked. Tell the coordinator about any mistake before ranking opens.": "As verbas e as notas estão travadas. Avise a coordenação de qualquer erro antes de a priorização abrir.",
  "site/src/residents/budget_screen.Say.no_budget: No budget has been started yet.": "Nenhum orçamento foi iniciado ainda.",
  "site/src/residents/budget_screen.Say.open: Delegates have until {time} to send their rankings, which stay sealed until the results are published.": "Os delegados têm até {time} para enviar as prioridades, que ficam em sigilo até a publicação do resultado.",
  "site/src/residents/budget_screen.Say.out_of: {count} of {total}": "{count} de {total}",
  "site/src/residents/budget_screen.Say.published: The results are final. Open your district to see its amount explained, point by point.": "O resultado é definitivo. Abra a sua região para ver o valor explicado, ponto a ponto.",
  "site/src/residents/budget_screen.Say.record: Public record": "Registro público",
  "site/src/residents/budget_screen.Say.spreadsheet: Spreadsheet": "Planilha",
  "site/src/residents/budget_screen.Say.title: The {year} budget": "Orçamento de {year}",
  "site/src/residents/budget_screen.Say.undivided: Not divided": "Não dividido",
  "site/src/residents/budget_screen.Say.welcome: Your priorities, your district's money": "Suas prioridades, o dinheiro da sua região",
  "site/src/residents/budget_screen.Say.years: Years": "Anos",
  "site/src/residents/district_screen.Say.adding_up: Adding it up": "Somando tudo",
  "site/src/residents/district_screen.Say.attendance: {count, plural, one {# person} other {# people}} came to the assembly.": "{count, plural, one {# pessoa foi} other {# pessoas foram}} à assembleia.",
  "site/src/residents/district_screen.Say.delegate: Delegate: {name}": "Representante: {name}",
  "site/src/residents/district_screen.Say.explained: Where this amount comes from": "De onde vem este valor",
  "site/src/residents/district_screen.Say.handovers: Handovers": "Trocas de delegado",
  "site/src/residents/district_screen.Say.handovers_help: What coordinators did to this district's seat after ranking opened.": "O que a coordenação mudou na representação desta região depois de aberta a priorização.",
  "site/src/residents/district_screen.Say.no_ranking: This district didn't send a ranking, so it has no share of any pot.": "Esta região não enviou prioridades, por isso não participa de nenhuma verba.",
  "site/src/residents/district_screen.Say.not_ranked: Not ranked, so no share": "Não priorizado, sem parte",
  "site/src/residents/district_screen.Say.per_resident: Per resident": "Por morador",
  "site/src/residents/district_screen.Say.ranked: The district ranked {count, plural, one {# theme, and has a share of that pot} other {# themes, and has a share of each of those pots}}.": "A região priorizou {count, plural, one {# tema e tem uma parte dessa verba} other {# temas e tem uma parte de cada uma dessas verbas}}.",
  "site/src/residents/district_screen.Say.residents: {count, plural, one {# resident} other {# residents}}": "{count, plural, one {# morador} other {# moradores}}",
  "site/src/residents/district_screen.Say.sum: Total": "Total",
  "site/src/residents/district_screen.Say.total: Total for {year}": "Total para {year}",
  "site/src/residents/district_screen.Say.unknown: This budget has no such district.": "Essa região não existe neste orçamento.",
  "site/src/residents/division_table.Say.amount: Amount": "Valor",
  "site/src/residents/division_table.Say.check: {rounded} rounded down, plus {leftover} left over, makes {total}: the whole pot.": "{rounded} sem as frações, mais {leftover} de sobra, dá {total}: a verba inteira.",
  "site/src/residents/division_table.Say.leftover: Leftover": "Sobra",
  "site/src/residents/division_table.Say.points: Points": "Pontos",
  "site/src/residents/division_table.Say.population: Population": "População",
  "site/src/residents/division_table.Say.ranking: Ranking points": "Pontos de prioridade",
  "site/src/residents/division_table.Say.remainder: Remainder": "Resto",
  "site/src/residents/division_table.Say.rounded_down: Rounded down": "Sem a fração",
  "site/src/residents/division_table.Say.shares: Shares of the pot": "Partes da verba",
  "site/src/residents/division_table.Say.shortage: Shortage": "Carência",
  "site/src/residents/formula_screen.Say.dividing: From points to money": "Dos pontos ao dinheiro",
  "site/src/residents/formula_screen.Say.leftovers: The leftover centavos go, one each, to the largest remainders. A tie goes to more points, and then by alphabetical order.": "Os centavos que sobram vão, um a um, para os maiores restos. O desempate é por mais pontos e depois por ordem alfabética.",
  "site/src/residents/formula_screen.Say.place: {place, plural, =0 {Not ranked} other {Priority #}}": "{place, plural, =0 {Não priorizou} other {#ª prioridade}}",
  "site/src/residents/formula_screen.Say.place_of: Priority for {place}": "Prioridade de {place}",
  "site/src/residents/formula_screen.Say.population: Population grade": "Nota de população",
  "site/src/residents/formula_screen.Say.population_help: From 1 for the districts with the fewest people, to 4 for those with the most.": "De 1, para as regiões com menos gente, a 4, para as mais populosas.",
  "site/src/residents/formula_screen.Say.pot: Pot, in reais": "Verba, em reais",
  "site/src/residents/formula_screen.Say.proportion: Each gets the pot × its points ÷ everyone's points, rounded down to the centavo.": "Cada uma recebe a verba × seus pontos ÷ os pontos de todas, sem a fração de centavo.",
  "site/src/residents/formula_screen.Say.ranking: Ranking points": "Pontos de prioridade",
  "site/src/residents/formula_screen.Say.ranking_help: Your assembly chooses up to four themes. The first gets 4 points, the second 3, the third 2 and the fourth 1.": "Sua assembleia escolhe até quatro temas. O primeiro vale 4 pontos, o segundo 3, o terceiro 2 e o quarto 1.",
  "site/src/residents/formula_screen.Say.shortage: Shortage grade": "Nota de carência",
  "site/src/residents/formula_screen.Say.shortage_help: From 1 where the service is good, to 4 where it's most lacking. All grades are locked before ranking opens.": "De 1, onde o serviço é bom, a 4, onde ele mais falta. Todas as notas são travadas antes de a priorização abrir.",
  "site/src/residents/formula_screen.Say.summary: Each theme has a pot. For every theme that it ranks, a district adds up three numbers, and those points decide its share.": "Cada tema tem uma verba. Em cada tema que prioriza, a região soma três números, e esses pontos decidem a sua parte.",
  "site/src/residents/formula_screen.Say.title: How the money is divided": "Como o dinheiro é dividido",
  "site/src/residents/formula_screen.Say.try_it: Try it with three imaginary districts": "Experimente com três regiões imaginárias",
  "site/src/residents/formula_screen.Say.unranked: A pot that nobody ranked isn't divided.": "A verba que ninguém priorizou não é dividida.",
  "site/src/residents/formula_screen.Say.who_shares: Only the districts that ranked a theme share its pot.": "Só as regiões que priorizaram um tema dividem a sua verba.",
  "site/src/residents/grade_reasons.Say.chosen: The coordinator chose this grade.": "A coordenação escolheu esta nota.",
  "site/src/residents/grade_reasons.Say.grades: This district's grades": "As notas desta região",
  "site/src/residents/grade_reasons.Say.grades_help: Each is from 1 to 4. More people, or a worse shortage of a service, means a higher grade.": "Cada uma vai de 1 a 4. Quanto maior a população ou a carência de um serviço, maior a nota.",
  "site/src/residents/grade_reasons.Say.no_figure: no figure yet": "ainda sem dado",
  "site/src/residents/grade_reasons.Say.not_chosen: The coordinator hasn't chosen this grade yet.": "A coordenação ainda não escolheu esta nota.",
  "site/src/residents/grade_reasons.Say.population: Population": "População",
  "site/src/residents/grade_reasons.Say.residents: Number of residents": "Número de moradores",
  "site/src/residents/grade_reasons.Say.source: Source: {source}": "Fonte: {source}",
  "site/src/residents/record_screen.Say.appointed: {who} made {delegate} the delegate of {place}.": "{who} nomeou {delegate} para representar {place}.",
  "site/src/residents/record_screen.Say.disabled: {who} disabled the account of {delegate}, the delegate of {place}.": "{who} desativou a conta de {delegate}, que representa {place}.",
  "site/src/residents/record_screen.Say.discarded: {who} discarded the draft.": "{who} descartou o rascunho.",
  "site/src/residents/record_screen.Say.empty: Nothing has happened yet.": "Nada aconteceu ainda.",
  "site/src/residents/record_screen.Say.enabled: {who} enabled the account of {delegate}, the delegate of {place}.": "{who} reativou a conta de {delegate}, que representa {place}.",
  "site/src/residents/record_screen.Say.extended: {who} extended the deadline to {time}.": "{who} prorrogou o prazo até {time}.",
  "site/src/residents/record_screen.Say.help: Who did what, and when. Nobody can change or remove an entry.": "Quem fez o quê, e quando. Ninguém pode alterar nem apagar um registro.",
  "site/src/residents/record_screen.Say.locked: {who} locked the grades.": "{who} travou as notas.",
  "site/src/residents/record_screen.Say.older: Older entries": "Registros anteriores",
  "site/src/residents/record_screen.Say.opened: {who} opened ranking until {time}.": "{who} abriu a priorização até {time}.",
  "site/src/residents/record_screen.Say.published: {who} published the results.": "{who} publicou o resultado.",
  "site/src/residents/record_screen.Say.ranked: {who} sent the ranking of {place}.": "{who} enviou as prioridades de {place}.",
  "site/src/residents/record_screen.Say.replaced: {who} made {delegate}, another account, the delegate of {place} in place of {last}.": "{who} nomeou {delegate}, outra conta, para representar {place} no lugar de {last}.",
  "site/src/residents/record_screen.Say.started: {who} started the budget.": "{who} iniciou o orçamento.",
  "site/src/residents/record_screen.Say.title: Public record": "Registro público",
  "site/src/residents/record_screen.Say.unlocked: {who} unlocked the grades.": "{who} destravou as notas.",
  "site/src/residents/record_screen.Say.unseated: {who} removed {delegate}, and left {place} without a delegate.": "{who} retirou {delegate} e deixou {place} sem delegado.",
  "site/src/residents/record_screen.Say.vacated: {who} left {place} without a delegate.": "{who} deixou {place} sem delegado.",
  "site/src/residents/share_card.Say.alone: No other district ranked this theme, so this one gets the whole pot.": "Nenhuma outra região priorizou este tema, por isso esta fica com a verba inteira.",
  "site/src/residents/share_card.Say.compare: {count} districts ranked this theme, with {total} points between them. This one has {own}.": "{count} regiões priorizaram este tema, somando {total} pontos. Esta tem {own}.",
  "site/src/residents/share_card.Say.compare_title: 2. Compare with the others": "2. Compare com as outras",
  "site/src/residents/share_card.Say.exact: That comes out exactly, with nothing to round.": "A conta é exata, sem nada a arredondar.",
  "site/src/residents/share_card.Say.lost: This one wasn't large enough.": "Este não ficou entre os maiores.",
  "site/src/residents/share_card.Say.lost_tie: This one tied with another, which came first by points and then by name.": "Este empatou com outro, que venceu o desempate por pontos e depois por nome.",
  "site/src/residents/share_card.Say.money_title: 3. Divide the pot": "3. Divida a verba",
  "site/src/residents/share_card.Say.points: The assembly put this {place, plural, =1 {first} =2 {second} =3 {third} other {fourth}}. Out of 4, the district was graded {population} for population and {shortage} for lack of this service.": "A assembleia pôs este tema em {place}º lugar. De 1 a 4, a região teve nota {population} em população e {shortage} em carência deste serviço.",
  "site/src/residents/share_card.Say.points_title: 1. Count the points": "1. Conte os pontos",
  "site/src/residents/share_card.Say.priority: Priority {place}": "{place}ª prioridade",
  "site/src/residents/share_card.Say.rounded: That's rounded down, with a remainder of {remainder}/{total} of a centavo. The pot had {leftover, plural, one {# centavo} other {# centavos}} left for the largest remainders.": "O valor foi arredondado para baixo, com resto de {remainder}/{total} de centavo. Na verba {leftover, plural, one {sobrou # centavo} other {sobraram # centavos}} para os maiores restos.",
  "site/src/residents/share_card.Say.see_all: Everyone's points for {theme}": "Os pontos de todas em {theme}",
  "site/src/residents/share_card.Say.won: This one was large enough, which adds a centavo.": "Este ficou entre os maiores, o que soma um centavo.",
  "site/src/residents/share_card.Say.won_tie: This one tied with another and came first, by points and then by name, which adds a centavo.": "Este empatou com outro e venceu o desempate, por pontos e depois por nome, o que soma um centavo.",
  "site/src/residents/theme_screen.Say.points: Points in all": "Total de pontos",
  "site/src/residents/theme_screen.Say.pot: Pot": "Verba",
  "site/src/residents/theme_screen.Say.rule: This pot is divided in proportion to points, among only the districts that ranked it.": "Esta verba é dividida na proporção dos pontos, só entre as regiões que a priorizaram.",
  "site/src/residents/theme_screen.Say.unknown: This budget has no such theme.": "Esse tema não existe neste orçamento.",
  "site/src/residents/theme_screen.Say.unranked: No district ranked this theme, so its pot wasn't divided.": "Nenhuma região priorizou este tema, por isso a verba não foi dividida.",
  "site/src/scale_bands.Say.between: Over {low} and up to {high}": "Mais de {low} e até {high}",
  "site/src/scale_bands.Say.from: From {low} to under {high}": "De {low} a menos de {high}",
  "site/src/scale_bands.Say.grade: Grade {grade}": "Nota {grade}",
  "site/src/scale_bands.Say.or_less: {cut} or less": "{cut} ou menos",
  "site/src/scale_bands.Say.or_more: {cut} or more": "{cut} ou mais",
  "site/src/scale_bands.Say.over: Over {cut}": "Mais de {cut}",
  "site/src/scale_bands.Say.own_grade: Grade {grade}: this district": "Nota {grade}: esta região",
  "site/src/scale_bands.Say.under: Under {cut}": "Menos de {cut}",
  "site/src/sign_in.Say.again: Sign in again": "Entre de novo",
  "site/src/sign_in.Say.as_visitor: Continue as a visitor": "Continuar como visitante",
  "site/src/sign_in.Say.ended: Your session has ended.": "Sua sessão terminou.",
  "site/src/sign_in.Say.sign_in: Sign in": "Entrar",
  "site/src/sign_in.Say.welcome: Welcome": "Boas-vindas",
  "site/src/sign_in.Say.who: Delegates and coordinators sign in here. Residents need no account.": "Delegados e coordenadores entram aqui. Moradores não precisam de conta.",
  "site/src/stage_steps.Say.grading: Districts are graded": "Regiões recebem notas",
  "site/src/stage_steps.Say.locked: Grades are locked": "Notas travadas",
  "site/src/stage_steps.Say.published: Money is divided": "Dinheiro dividido",
  "site/src/stage_steps.Say.ranking: Assemblies rank": "Assembleias priorizam",
  "site/src/stage_steps.Say.stages: Stages": "Etapas",
  "text: (what you haven't saved will be lost)": "(o que você não salvou será perdido)",
  "text: A change made by the previous account may or may not have been saved.": "Uma alteração da conta anterior pode ou não ter sido salva.",
  "text: A change wasn't kept, because its item has been closed, replaced or removed.": "Uma alteração não foi mantida, porque o item foi fechado, substituído ou removido.",
  "text: A delegate needs an active account, and can't be a coordinator.": "Um delegado precisa de uma conta ativa e não pode ser coordenador.",
  "text: A password has to be 1 to 4,096 bytes.": "A senha precisa ter de 1 a 4.096 bytes.",
  "text: A row": "Uma linha",
  "text: A service that this site needs isn't available. Please try again.": "Um serviço de que este site precisa está indisponível. Tente de novo.",
  "text: A theme's scale has to say what's measured, and population's can't.": "A escala de um tema precisa dizer o que é medido, e a da população não pode dizer.",
  "text: After a handover, results can't be published until {time}.": "Depois de uma troca de delegado, o resultado só pode ser publicado a partir de {time}.",
  "text: Another budget is still under way. Publish that one first.": "Há outro orçamento em andamento. Publique-o primeiro.",
  "text: Another tab is sending this.": "Outra aba está enviando isto.",
  "text: Cancel": "Cancelar",
  "text: Choose a time that's after the current deadline.": "Escolha um horário depois do prazo atual.",
  "text: Choose a time that's at least 72 hours from now.": "Escolha um horário daqui a pelo menos 72 horas.",
  "text: Choose a time within the next 180 days.": "Escolha um horário dentro dos próximos 180 dias.",
  "text: Choose a year after the last budget's.": "Escolha um ano posterior ao do último orçamento.",
  "text: Choose from one to four different themes.": "Escolha de um a quatro temas diferentes.",
  "text: Choose one of the options.": "Escolha uma das opções.",
  "text: Continue here": "Continuar aqui",
  "text: Discard": "Descartar",
  "text: Discard all of your changes, including the ones that you've just made?": "Descartar todas as suas alterações, inclusive as que você acabou de fazer?",
  "text: Discard them all": "Descartar todas",
  "text: Dismiss": "Fechar",
  "text: Done": "Pronto",
  "text: Each cut has to be higher than the one before.": "Cada corte precisa ser maior que o anterior.",
  "text: Enter a date and a time.": "Informe a data e a hora.",
  "text: Enter a name of up to 100 characters.": "Informe um nome de até 100 caracteres.",
  "text: Enter a name of up to 60 characters.": "Informe um nome de até 60 caracteres.",
  "text: Enter a number from 0 to a billion.": "Informe um número de 0 a um bilhão.",
  "text: Enter a plain number such as {example}, with at most {count} decimal places.": "Informe um número simples, como {example}, com até {count} casas decimais.",
  "text: Enter a whole number.": "Informe um número inteiro.",
  "text: Enter a year such as 2028.": "Informe um ano, como 2028.",
  "text: Enter an amount from one centavo to a trillion reais.": "Informe um valor entre um centavo e um trilhão de reais.",
  "text: Enter from 1 to 200 characters.": "Informe de 1 a 200 caracteres.",
  "text: Enter how many people came, or leave this blank.": "Informe quantas pessoas foram, ou deixe em branco.",
  "text: Enter how many people live there.": "Informe quantas pessoas moram lá.",
  "text: Enter the year in full.": "Informe o ano completo.",
  "text: It was saved": "Foi salvo",
  "text: It wasn't saved": "Não foi salvo",
  "text: It will keep trying.": "Ela continuará tentando.",
  "text: Keep mine": "Manter a minha versão",
  "text: Keep the note to 500 characters.": "O recado pode ter até 500 caracteres.",
  "text: Keep them": "Manter",
  "text: Lock the grades before you open ranking.": "Trave as notas antes de abrir a priorização.",
  "text: OK": "OK",
  "text: One of those themes isn't in this year's budget.": "Um desses temas não está no orçamento deste ano.",
  "text: Only a district's own delegate can change its ranking.": "Só o delegado da própria região pode alterar as prioridades dela.",
  "text: Only a theme that has a scale takes figures.": "Só um tema com escala recebe dados.",
  "text: Part of it may have been done, so please check.": "Uma parte pode ter sido feita. Confira.",
  "text: Part of this form may not have loaded. Continue anyway?": "Parte deste formulário pode não ter carregado. Continuar assim mesmo?",
  "text: Please sign in.": "Entre na sua conta.",
  "text: Ranking has already been opened.": "A priorização já foi aberta.",
  "text: Ranking has opened, so the grades are locked for good.": "A priorização já foi aberta, por isso as notas estão travadas de vez.",
  "text: Ranking hasn't opened yet.": "A priorização ainda não foi aberta.",
  "text: Ranking isn't open.": "A priorização não está aberta.",
  "text: Reload": "Recarregar",
  "text: See it": "Ver",
  "text: Sign in again first.": "Entre de novo primeiro.",
  "text: Signing out. Please keep this page open while your changes are sent.": "Saindo. Deixe esta página aberta enquanto suas alterações são enviadas.",
  "text: Some changes haven't been saved. Sign out anyway?": "Algumas alterações não foram salvas. Sair assim mesmo?",
  "text: Some of what you typed was missed while the form was busy. Please check the form before you send it.": "Parte do que você digitou se perdeu enquanto o formulário estava ocupado. Confira antes de enviar.",
  "text: Someone else has just added a scale there. Check it, and try again.": "Outra pessoa acabou de adicionar uma escala aí. Confira e tente de novo.",
  "text: Someone else has just changed that figure. Check it, and try again.": "Outra pessoa acabou de alterar esse dado. Confira e tente de novo.",
  "text: Someone else has just changed that grade. Check it, and try again.": "Outra pessoa acabou de alterar essa nota. Confira e tente de novo.",
  "text: Something that you sent earlier may not have been saved.": "Algo que você enviou antes pode não ter sido salvo.",
  "text: Something that you sent earlier wasn't saved.": "Algo que você enviou antes não foi salvo.",
  "text: Something wasn't saved, because you were being signed in or out. Please try again.": "Algo não foi salvo, porque você estava entrando ou saindo. Tente de novo.",
  "text: Something went wrong.": "Algo deu errado.",
  "text: That account has been disabled.": "Essa conta foi desativada.",
  "text: That account needs a code to sign in, and this page can't take one.": "Essa conta exige um código para entrar, e esta página não aceita códigos.",
  "text: That address is a delegate's, and was invited under another name.": "Esse e-mail é de um delegado, e foi convidado com outro nome.",
  "text: That budget has been published, and can't change.": "Esse orçamento foi publicado e não pode mudar.",
  "text: That changed just as you pressed it, so nothing was done. Please check it and press again.": "Isto mudou bem na hora do clique, por isso nada foi feito. Confira e clique de novo.",
  "text: That could be two numbers. Write {whole} or {decimal}.": "Isso pode ser lido como dois números. Escreva {whole} ou {decimal}.",
  "text: That didn't get through, and wasn't saved. Please try again.": "O envio não chegou, e nada foi salvo. Tente de novo.",
  "text: That didn't go through, because this has changed since you saw it. Please check it and try again.": "Não foi feito, porque isto mudou desde que você viu. Confira e tente de novo.",
  "text: That district has been removed.": "Essa região foi removida.",
  "text: That email address already has an account. If it's yours, sign in.": "Esse e-mail já tem uma conta. Se for sua, entre.",
  "text: That file has faults, so nothing was saved.": "Esse arquivo tem erros, por isso nada foi salvo.",
  "text: That grade comes from a scale, so it can't be chosen by hand.": "Essa nota vem de uma escala, por isso não pode ser escolhida à mão.",
  "text: That isn't a valid email address.": "Esse e-mail não é válido.",
  "text: That isn't a valid name or email address.": "Esse nome ou e-mail não é válido.",
  "text: That isn't your current password.": "Essa não é a sua senha atual.",
  "text: That isn't your password.": "Essa não é a sua senha.",
  "text: That name or email address already has an account.": "Esse nome ou e-mail já tem uma conta.",
  "text: That name or email address already has an account. If it's yours, sign in.": "Esse nome ou e-mail já tem uma conta. Se for sua, entre.",
  "text: That password is too common.": "Essa senha é comum demais.",
  "text: That person is a district's delegate. Replace them there first.": "Essa pessoa representa uma região. Substitua-a lá primeiro.",
  "text: That person is already another district's delegate.": "Essa pessoa já representa outra região.",
  "text: That scale has been removed.": "Essa escala foi removida.",
  "text: That theme has been removed.": "Esse tema foi removido.",
  "text: That time has already passed.": "Esse horário já passou.",
  "text: That was saved, but the server's reply was lost. Please reload the page.": "Foi salvo, mas a resposta do servidor se perdeu. Recarregue a página.",
  "text: That was saved, but this page couldn't be brought up to date. {reason}": "Foi salvo, mas não foi possível atualizar esta página. {reason}",
  "text: That was saved, but this page is out of date. Please reload it.": "Foi salvo, mas esta página está desatualizada. Recarregue-a.",
  "text: That was the same as your earlier try, so it's been saved only once.": "Foi igual à sua tentativa anterior, por isso foi salvo só uma vez.",
  "text: That wasn't saved, because the server can't be reached. Please try again.": "Não foi salvo, porque o servidor está fora de alcance. Tente de novo.",
  "text: That wasn't saved, because this has changed since you opened it. Please check it and try again.": "Não foi salvo, porque isto mudou desde que você abriu. Confira e tente de novo.",
  "text: The change that this page was checking on was saved after all.": "A alteração que esta página verificava foi salva, afinal.",
  "text: The deadline has passed, so the ranking can't change.": "O prazo terminou, por isso as prioridades não podem mudar.",
  "text: The draft has changed since this preview, so nothing was saved.": "O rascunho mudou desde esta prévia, por isso nada foi salvo.",
  "text: The form that you sent before this page loaded was saved.": "O formulário que você enviou antes de esta página carregar foi salvo.",
  "text: The form was busy, so it didn't take what you typed: “{text}”": "O formulário estava ocupado e não recebeu o que você digitou: “{text}”",
  "text: The form was busy, so your last press didn't count.": "O formulário estava ocupado, e seu último clique não contou.",
  "text: The grades are locked, so districts, themes, pots and grades can't change.": "As notas estão travadas, por isso regiões, temas, verbas e notas não podem mudar.",
  "text: The grades aren't locked.": "As notas não estão travadas.",
  "text: The limit is 20 sends in 24 hours. You can send again on {time}.": "O limite é de 20 envios em 24 horas. Você pode enviar de novo em {time}.",
  "text: The password is too long. It can be at most {count} bytes.": "A senha é longa demais. Pode ter até {count} bytes.",
  "text: The password is too long. It can have at most {count} characters.": "A senha é longa demais. Pode ter até {count} caracteres.",
  "text: The password is too short. It needs at least {count} characters.": "A senha é curta demais. Precisa de pelo menos {count} caracteres.",
  "text: The results have already been published.": "O resultado já foi publicado.",
  "text: The server can't be reached. Please try again.": "O servidor está fora de alcance. Tente de novo.",
  "text: The server didn't answer. Please try again.": "O servidor não respondeu. Tente de novo.",
  "text: The server isn't answering, so your change may not have been saved. This page will keep checking.": "O servidor não responde, e sua alteração pode não ter sido salva. Esta página continuará verificando.",
  "text: The server refused that.": "O servidor recusou o pedido.",
  "text: The server refused to sign you out, so you may still be signed in.": "O servidor recusou a saída, e sua sessão pode continuar aberta.",
  "text: There have been too many attempts. Try again later.": "Houve tentativas demais. Tente mais tarde.",
  "text: There have been too many tries. Please wait a while, and try again.": "Houve tentativas demais. Espere um pouco e tente de novo.",
  "text: There's already a district with that name.": "Já existe uma região com esse nome.",
  "text: There's already a theme with that name.": "Já existe um tema com esse nome.",
  "text: There's no budget for that year.": "Não há orçamento para esse ano.",
  "text: There's nothing at this address.": "Não há nada neste endereço.",
  "text: These couldn't be put back:": "Não foi possível recuperar:",
  "text: These were put in another order while you were editing.": "A ordem mudou enquanto você editava.",
  "text: This browser is too old for this page, so parts of it may not work.": "Este navegador é antigo demais, e partes da página podem não funcionar.",
  "text: This changed to “{text}” while you were editing.": "Isto mudou para “{text}” enquanto você editava.",
  "text: This changed while you were editing.": "Isto mudou enquanto você editava.",
  "text: This device can't store all of your changes, so keep this page open.": "Este aparelho não consegue guardar todas as suas alterações, por isso deixe esta página aberta.",
  "text: This form hasn't finished loading. Please try again.": "Este formulário ainda não terminou de carregar. Tente de novo.",
  "text: This is required.": "Este campo é obrigatório.",
  "text: This isn't valid.": "Isto não é válido.",
  "text: This link has been used or has expired.": "Este link já foi usado ou venceu.",
  "text: This may already have been saved. Please check once you have a connection, and then say which.": "Isto pode já ter sido salvo. Confira quando tiver conexão e depois diga se foi.",
  "text: This may or may not have been saved. Please check.": "Isto pode ou não ter sido salvo. Confira.",
  "text: This page changed as it loaded, so nothing was done. Please try again.": "Esta página mudou ao carregar, por isso nada foi feito. Tente de novo.",
  "text: This page changed before you could answer “{text}”": "Esta página mudou antes de você responder a “{text}”",
  "text: This page couldn't be brought up to date. It will keep trying.": "Não foi possível atualizar esta página. Ela continuará tentando.",
  "text: This page did not load fully.": "Esta página não carregou por completo.",
  "text: This page has changed, and your text may not have been saved. You had typed: “{text}”": "Esta página mudou, e seu texto pode não ter sido salvo. Você tinha digitado: “{text}”",
  "text: This page is finding out whether this was saved.": "Esta página está verificando se isto foi salvo.",
  "text: This page is out of date. Please reload it.": "Esta página está desatualizada. Recarregue-a.",
  "text: This site can't send email yet.": "Este site ainda não pode enviar e-mails.",
  "text: This site has no room to save that. Please try again later.": "Este site está sem espaço para salvar isso. Tente mais tarde.",
  "text: This wasn't saved. Please send it again.": "Isto não foi salvo. Envie de novo.",
  "text: This wasn't sent, because what you sent before may have been saved.": "Isto não foi enviado, porque o seu envio anterior pode ter sido salvo.",
  "text: This wasn't sent, because you've continued it in another tab.": "Isto não foi enviado, porque você continuou em outra aba.",
  "text: Those details don't match an account.": "Esses dados não correspondem a nenhuma conta.",
  "text: To lock the grades, add a theme and a district, and enter every grade.": "Para travar as notas, adicione um tema e uma região, e informe todas as notas.",
  "text: Use theirs": "Usar a outra versão",
  "text: Wait for the deadline, or until every district has sent its ranking.": "Espere o fim do prazo, ou até todas as regiões enviarem suas prioridades.",
  "text: Waiting for the server. Please keep this page open.": "Aguardando o servidor. Deixe esta página aberta.",
  "text: What you had typed here has been put back.": "O que você tinha digitado aqui foi recuperado.",
  "text: You aren't allowed to do that.": "Você não tem permissão para isso.",
  "text: You don't have enough storage left for that.": "Você não tem espaço suficiente para isso.",
  "text: You don't have permission to do that.": "Você não tem permissão para isso.",
  "text: You need an invitation to join.": "Você precisa de um convite para se cadastrar.",
  "text: You removed a row.": "Você removeu uma linha.",
  "text: You sign in with your organization's account, so you can't add another way to sign in.": "Você entra com a conta da sua organização, por isso não pode adicionar outra forma de entrar.",
  "text: You typed this earlier, and it hasn't been saved.": "Você digitou isto antes, e ainda não foi salvo.",
  "text: You typed this in another tab, and it hasn't been saved.": "Você digitou isto em outra aba, e ainda não foi salvo.",
  "text: You typed {typed}, which this field would take for {value}.": "Você digitou {typed}, que este campo leria como {value}.",
  "text: You're signed in now. Please try again.": "Você já entrou. Tente de novo.",
  "text: You're signed out on this device. Waiting for the server.": "Você saiu neste aparelho. Aguardando o servidor.",
  "text: Your earlier try may have been saved, so this one wasn't sent. Please check, and try again if you still need to.": "Sua tentativa anterior pode ter sido salva, por isso esta não foi enviada. Confira e tente de novo se ainda precisar.",
  "text: Your earlier try was saved, so this one wasn't sent. Please check.": "Sua tentativa anterior foi salva, por isso esta não foi enviada. Confira.",
  "text: Your last change may not have been saved before you left. Please check.": "Sua última alteração pode não ter sido salva antes de você sair. Confira.",
  "text: Your last change wasn't saved before you left.": "Sua última alteração não foi salva antes de você sair.",
  "text: {reason} An earlier try may have been saved, so please check.": "{reason} Uma tentativa anterior pode ter sido salva. Confira.",
  "text: {row} changed while you were editing, and you've removed it.": "{row}: mudou enquanto você editava, e você removeu.",
  "text: {row} was removed while you were editing, and you've changed it.": "{row}: alguém removeu enquanto você editava, e você fez alterações."
}
